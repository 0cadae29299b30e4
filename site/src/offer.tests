import random
import ./dictionary { hidden_words }

const characters = "abcdefghijklmnopqrstuvwxyz0123456789&'"

expect Offer.find(Sign("motel"), "") fails Refusal.empty
expect Offer.find(Sign("motel"), "let") fails Refusal.not_in_order
expect Offer.find(Sign("motel"), "mo tel") fails Refusal.not_shorter

// Plays the route, and lists the letters that the spark was on, in order.
fn letters_visited(offer: Offer) -> Text {
  var run = Run(offer.course), visited = ""
  for input in offer.route {
    before = run.spark.letter()
    run.step(input, offer.course)
    if run.spark.letter() is some(place) and place != before {
      visited.push_char(Char(offer.course.sign.letters[place].character))
    }
  }

  visited
}

fn has_route(name: Str, word: Str) -> Bool {
  _ = Offer.find(Sign(name), word) catch _ { return false }
  true
}

test "a route lands on every spare letter, and on no other" {
  offer = Offer.find(Sign("Golden Horse Motel"), "ghost")
  expect letters_visited(offer) == "oldenremoel"
  expect offer.course.sign.reading(replay(offer.course, offer.route).lit) == "ghost"
}

test "brackets are added only where a jump won't do" {
  expect Offer.find(Sign("lel"), "e").added_brackets() == 0
  expect Offer.find(Sign("ammma"), "mmm").added_brackets() == 2
}

test "no bracket runs into a letter" {
  course = Offer.find(Sign("a hill fort kills"), "hill fort kill").course
  expect course.brackets.size > 3
  for bracket in course.brackets {
    for letter in course.sign.letters {
      expect not bracket.points.any(point => letter.tube.is_within(10.0, point))
    }
  }
}

test "the best words in real names all have routes" {
  set_time_limit(120s)
  name = each("starlite motel", "blue swallow motel", "sleepy hollow lodge", "bob's route 66 inn")
  expect hidden_words(name)[..8].filter(word => not has_route(name, word)) == []
}

test "every character can be jumped from, over and onto" {
  set_time_limit(120s)
  var stuck = List<Text>()
  for c in characters.chars {
    for (name, word) in [("{c}le", "l"), ("e{c}o", "{c}"), ("ol{c}", "l"), ("{c} {c}", "{c}")] {
      if not has_route(name, word) { stuck.push(name) }
    }
  }

  expect stuck == []
}

test "the longest sign can keep all but one of its letters" {
  set_time_limit(120s)
  letter = each("m", "l")
  expect has_route(letter.repeat(24), letter.repeat(23))
}

test "any letters of any name can be kept" {
  set_time_limit(120s)
  var dice = random.new(66), stuck = List<(Text, Text)>()
  for _ in 0..1500 {
    var name = "", word = ""
    for _ in 0..12 {
      character = Char(characters[dice.below(characters.size)])
      name.add(if dice.below(6) == 0 { " {character}" } else { "{character}" })
      if dice.below(2) == 0 { word.push_char(character) }
    }

    if 0 < word.size < 12 and not has_route(name, word) { stuck.push((name, word)) }
  }

  expect stuck == []
}
