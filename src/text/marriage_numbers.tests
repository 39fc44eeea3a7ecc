test lone {
  "2"        => some(Lone { number: 2, form: :bare })
  "(2)"      => some(Lone { number: 2, form: :bracketed })
  "(2) (B)"  => some(Lone { number: 2, form: :before_marks })
  "(B) (2)"  => none
  "2 (B)"    => none
  "(2) Mary" => none
  "(10)"     => none
  "1802"     => none
}
