fn shown(text: Str) -> Text {
  marked = split(text)
  "{marked.letters.join(",")}|{marked.rest}"
}

test shown {
  "(A)"                   => "A|"
  "to [B12] on sheet 2"   => "B12|"
  "Tom (A) see sheet 2"   => "A|Tom"
  "(A) Tom (B)"           => "A,B|Tom"
  "(A) cont.overleaf"     => "A|"
  "Tom (A) (From p. 123)" => "A|Tom"
  "(A) to sheet 2"        => "A|"
  "(A) Seeley"            => "A|Seeley"
  "(A) Children"          => "A|Children"
  "(A) See b. 1820"       => "A|See b. 1820"
  "from sheet one"        => "|from sheet one"
  "Page (A)"              => "A|Page"
  "John (II) (a) (2) (A]" => "|John (II) (a) (2) (A]"
  "(A"                    => "|(A"
}

test "marks can be split from any text" (text: Text) { expect split(text).rest.size <= text.size }
