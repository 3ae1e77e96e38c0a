import ./rules/shapes { shape }
import ./rules/survey { survey }

// All that could be said of a picture, in which each # is `side` cells square.
fn remarks(picture: [Str], side: Int) -> List<(Text, Int?)> {
  found = survey(shape((x, y) => picture.get(y / side - 1)?.bytes.get(x / side - 1) == '#'))
  Commission.all.flat_map(commission => {
    Term.all.map(term => (refusal(term, commission, found), count_found(term, commission, found)))
  })
}

fn reads_alike_at_any_size(picture: [Str]) -> Bool {
  [9, 14, 20].all(side => remarks(picture, side) == remarks(picture, 5))
}

test "no refusal or count tells how much land there is" {
  expect reads_alike_at_any_size(["#"])
  expect reads_alike_at_any_size(["#.#"])
  expect reads_alike_at_any_size(["###", "#.#", "###"])
  expect reads_alike_at_any_size(["###.#", "#.#.#", "#.#.#", "#.###"])
  expect reads_alike_at_any_size(["#..#", "####", "#..#"])
}
