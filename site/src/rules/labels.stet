// What each piece is called, on the floor, on the roll and in the cut list.
import ./patches { Patch, Region }
import ./plan { Plan }
import ./stairs

pub data Label {
  name: Text,
  // Which letter it has, counting from 0. The steps of a flight share one, and so share a color.
  letter: Int,
  place: Text,
  is_step: Bool,
}

pub fn label_all(plan: Plan, pieces: [Region]) -> List<Label> {
  var labels = List<Label>(), letters_used = 0
  var flight_letters = Map<Size, Int>(), parts_of_step = Map<Text, Int>()
  for piece in pieces {
    patch = largest_patch(piece)
    area = plan.areas[patch.area]
    if stairs.step_number(area, patch.rect) is some(step) {
      letter: Int = flight_letters.get_or_insert(patch.area, letters_used)
      letters_used = max(letters_used, letter + 1)
      name = "{spell(letter)}{step}"
      parts_of_step.get_or_insert(name, 0) += 1
      suffix = if parts_of_step[name] > 1 {
        spell(parts_of_step[name] - 1).lower_ascii()
      } else {
        ""
      }

      labels.push(Label {
        name: name + suffix,
        letter,
        place: "{area.name}, step {step}",
        is_step: true,
      })
    } else {
      place = rooms_of(plan, piece)
      labels.push(Label { name: spell(letters_used), letter: letters_used, place, is_step: false })
      letters_used += 1
    }
  }

  labels
}

pub fn largest_patch(piece: Region) -> Patch {
  piece.patches.max_by(patch => patch.rect.area()) else panic("a piece always has some floor")
}

// Doorways go without saying, unless they're all that there is.
fn rooms_of(plan: Plan, piece: Region) -> Text {
  var names = List<Text>()
  for patch in piece.patches {
    area = plan.areas[patch.area]
    if area.kind != :doorway { names.push_unique(area.name) }
  }

  if names.is_empty() { plan.areas[largest_patch(piece).area].name } else { names.join(" + ") }
}

// Counts as a spreadsheet names its columns, but without I and O, which look like digits.
fn spell(letter: Int) -> Text {
  alphabet = "ABCDEFGHJKLMNPQRSTUVWXYZ"
  last = "{Char(alphabet[letter % alphabet.size])}"
  if letter < alphabet.size { last } else { spell(letter / alphabet.size - 1) + last }
}

expect [0, 8, 23, 24, 25, 48].map(spell) == ["A", "J", "Z", "AA", "AB", "BA"]
