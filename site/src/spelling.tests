expect tidy("  Bob’s  Café-MOTEL 6! ") == "bob's cafe motel 6"
expect tidy("Rock ‘n’ Roll—Inn\u{202f}6") == "rock 'n' roll inn 6"
expect tidy("月 ?") == ""
expect left_out("Oh!! Señor 月") == ["!", "月"]
expect letters_of("el rey") == "elrey".bytes

test tidy {
  "ABCDEFGHIJKLMNOPQRSTUVWXYZ"       => "abcdefghijklmnopqrstuvwxyz"
  "0123456789&'’"                    => "0123456789&''"
  "àáâãäå èéêë ìíîï òóôõöø ùúûü çñß" => "aaaaaa eeee iiii oooooo uuuu cnss"
  "ÀÁÂÃÄÅ ÈÉÊË ÌÍÎÏ ÒÓÔÕÖØ ÙÚÛÜ ÇÑ"  => "aaaaaa eeee iiii oooooo uuuu cn"
  "a\tb\u{a0}c-d_e/f - g"            => "a b c d e f g"
}

test "accented names are folded, and lose nothing" {
  (typed, folded) = each(
    ("Hotel Łódź", "hotel lodz"),
    ("Cœur d'Alene Inn", "coeur d'alene inn"),
    ("Khách Sạn Đà Nẵng", "khach san da nang"),
    ("Cafe\u{301} Motel", "cafe motel"),
    ("İzmir Q\u{323}\u{307}", "izmir q"),
  )

  expect tidy(typed) == folded and left_out(typed).is_empty()
}

// These were grouped by their names in Unicode, such as LATIN SMALL LETTER A WITH GRAVE.
const accented = """
  a=àáâãäåāăąǎǟǡǻȁȃȧḁạảấầẩẫậắằẳẵặ ae=æǣǽ b=ḃḅḇ c=çćĉċčḉ d=đďḋḍḏḑḓ e=èéêëēĕėęěȅȇȩḕḗḙḛḝẹẻẽếềểễệ f=ḟ
  g=ĝğġģǧǵḡ h=ĥȟḣḥḧḩḫẖ i=ıìíîïĩīĭįǐȉȋḭḯỉị j=ĵǰ k=ķǩḱḳḵ l=łĺļľḷḹḻḽ m=ḿṁṃ n=ñńņňǹṅṇṉṋ
  o=øòóôõöōŏőơǒǫǭǿȍȏȫȭȯȱṍṏṑṓọỏốồổỗộớờởỡợ oe=œ p=ṕṗ r=ŕŗřȑȓṙṛṝṟ s=śŝşšșṡṣṥṧṩ t=ţťțṫṭṯṱẗ
  u=ùúûüũūŭůűųưǔǖǘǚǜȕȗṳṵṷṹṻụủứừửữự v=ṽṿ w=ŵẁẃẅẇẉẘ x=ẋẍ y=ýÿŷȳẏẙỳỵỷỹ z=źżžẑẓẕ
  """

test "every accented letter is folded, in either case, as one character or with marks" {
  for group in accented.words() {
    (plain, some(letters)) = group.cut('=') else panic("expected an equals sign")
    for letter in letters.chars {
      for whole in ["{letter}", unicode.upper("{letter}")] {
        for typed in [whole, unicode.nfd(whole)] {
          expect tidy(typed) == plain and left_out(typed).is_empty()
        }
      }
    }
  }
}

test left_out {
  "й ά ≠ ħ þ"          => ["й", "ά", "≠", "ħ", "þ"]
  "\u{301}a"           => ["\u{301}"]
  "a \u{301}6\u{20e3}" => ["\u{301}", "\u{20e3}"]
  "aи\u{306}"          => ["и", "\u{306}"]
}

expect left_out("e\u{200d}\u{301}\u{7}\u{feff}\u{202e}\u{3164}\u{e0100}").is_empty()
expect not is_too_long("æ".repeat(12)) and is_too_long("æ".repeat(12) + "a")
expect not is_too_long("e\u{301}".repeat(24))

expect find_places("smile", "seamistlodge") == some([0, 3, 4, 7, 11])
expect find_places("too", "motel") is none
expect find_places("let", "motel") is none
expect find_places("a", "") is none

type Letter = u8 where 'a' <= it <= 'c'

test "whatever survives a burning is found again" (letters: List<(Letter, Bool)>) {
  name: List<u8> = letters.map(pair => pair.0)
  word: List<u8> = letters.filter(pair => pair.1).map(pair => pair.0)
  expect find_places(word, name) is not none
}
