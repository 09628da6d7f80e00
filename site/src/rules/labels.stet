// What each piece is called, on the floor, on the roll and in the cut list.
import ./patches { Patch, Region }
import ./plan { Plan }
import ./stairs

// A piece's shade depends only on its own room, so a new seam doesn't recolor the whole plan.
pub data Label { name: Text, shade: Int, place: Text, is_step: Bool }

// This leaves a room a few shades of its own before it reaches the next room's.
const shades_a_room = 3

// The steps of a flight share a letter and a shade.
pub fn label_all(plan: Plan, pieces: [Region]) -> List<Label> {
  claim result.size == pieces.size

  var labels = List<Label>(), letters_used = 0
  var flight_letters = Map<Size, Int>(), pieces_so_far = Map<(Size, Int?), Int>()
  for piece in pieces {
    patch = largest_patch(piece)
    area = plan.areas[patch.area]
    step = stairs.step_number(area, patch.rect)
    earlier = pieces_so_far.get((patch.area, step)) else 0
    pieces_so_far[(patch.area, step)] = earlier + 1

    letter = flight_letters.get(patch.area) else letters_used
    letters_used = max(letters_used, letter + 1)
    shade = shades_a_room * patch.area + earlier
    if step is some(number) {
      flight_letters[patch.area] = letter
      name = "{spell(letter)}{number}{if earlier > 0 { spell(earlier).lower_ascii() } else { "" }}"
      labels.push(Label { name, shade, place: "{area.name}, step {number}", is_step: true })
    } else {
      labels.push(Label {
        name: spell(letter),
        shade,
        place: rooms_of(plan, piece),
        is_step: false,
      })
    }
  }

  labels
}

pub fn largest_patch(piece: Region) -> Patch {
  piece.patches.max_by(patch => patch.rect.area()) else panic("a piece always has some floor")
}

// Doorways go without saying, unless they're all that there is.
fn rooms_of(plan: Plan, piece: Region) -> Text {
  var names = List<Text>()
  for patch in piece.patches {
    area = plan.areas[patch.area]
    if area.kind != :doorway { names.push_unique(area.name) }
  }

  if names.is_empty() { plan.areas[largest_patch(piece).area].name } else { names.join(" + ") }
}

// Counts as a spreadsheet names its columns, but without I and O, which look like digits.
fn spell(letter: Int) -> Text {
  alphabet = "ABCDEFGHJKLMNPQRSTUVWXYZ"
  last = "{Char(alphabet[letter % alphabet.size])}"
  if letter < alphabet.size { last } else { spell(letter / alphabet.size - 1) + last }
}

expect [0, 8, 23, 24, 25, 48].map(spell) == ["A", "J", "Z", "AA", "AB", "BA"]
