import ./autumns { autumns }
import ./samples { castor, crown, hung, twins }

test "each autumn can be copied, with its stars in order" {
  expect autumns.map(autumn => copy_of(autumn.puzzle()).ration)
    == [200, 220, 200, 170, 170, 230, 300]
  expect crown().name == "My sky" and crown().stars.size == 6
  expect crown().stars[..2] == [hung("Ember", -8, 10, weight: 2), hung("Rowan", -5, 13)]
}

test "a star may go to each limit, and no further" {
  (star, refusal) = each<(Hung, Refusal?)>(
    (hung("A", -11, 3), none),
    (hung("A", 11, 13, weight: 9), none),
    (hung("castor", 4, 7), none),
    (hung("A", -12, 3), :bad_place),
    (hung("A", 12, 3), :bad_place),
    (hung("A", 0, 2), :bad_place),
    (hung("A", 0, 14), :bad_place),
    (hung("A", Int.max_value(), 5), :bad_place),
    (hung("A", 0, 3, weight: 0), :bad_weight),
    (hung("A", 0, 3, weight: 10), :bad_weight),
    (hung("A", 5, 6), :too_close("Castor", "A")),
    (hung("Castor", 0, 3), :name_taken("Castor")),
    (hung("", 0, 3), :bad_name),
  )
  _ = Sky("Two", 20, [castor, star]) catch found {
    expect found == refusal
    return
  }

  expect refusal is none
}

test "a name has up to 24 characters, however many bytes they take" {
  character = each("a", "e\u{301}", "星", "🦌", "🇳🇴", "👩‍👩‍👧")
  expect Sky(character.repeat(24), 60, twins().stars) succeeds
  expect Sky(character.repeat(25), 60, twins().stars) fails Refusal.bad_name
}

test "a saved sky reads back, unless it has been made to break a limit" {
  saved = json.encode(twins())
  expect json.try_decode<Sky>(saved) == twins()
  (from, to) =
    each((":60", ":401"), (`"across":6`, `"across":5`), ("Pollux", "Castor"), ("Pollux", " "))
  expect json.try_decode<Sky>(saved.replace(from, to)) is none
}

test "a copy is played with its autumn's stars, joined in order" {
  autumn = autumns[each(0..autumns.size)]
  played = copy_of(autumn.puzzle()).puzzle()
  expect played.stars == autumn.stars and played.ration == autumn.ration
  expect played.figure == [[0, 1, 2, 3, 4, 5, 6, 7, 8][..autumn.stars.size].list()]
}

test "a sky's shape has its ration, places and weights in order, and none of its names" {
  expect twins().shape() == "[60,[[4,5,4],[6,5,2]]]"
}
