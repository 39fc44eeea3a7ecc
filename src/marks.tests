fn shown(text: Str) -> Text {
  marked = split(text)
  "{marked.letters.join(",")}|{marked.rest}"
}

test shown {
  "(A)"                   => "A|"
  "to [B12] on sheet 2"   => "B12|"
  "Tom (A) see sheet 2"   => "A|Tom"
  "(A) Tom (B)"           => "A,B|Tom"
  "Page (A)"              => "A|Page"
  "John (II) (a) (2) (A]" => "|John (II) (a) (2) (A]"
  "(A"                    => "|(A"
}

test "any text can be split" (text: Text) { expect split(text).rest.size <= text.size }
