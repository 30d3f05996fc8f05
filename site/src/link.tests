import ./grid { cell_count }
import ./guest { blueprint_of }
import ./helpers { crowded, finished_with }
import ./puzzle { answer_layout, free_layout }
import ./sitters { Sitter }

const alphabet = "ABCDEFGHIJKLMNOPQRSTUVWXYZabcdefghijklmnopqrstuvwxyz0123456789-_"

fn ada() -> Invitation { Invitation.of("Ada", answer_layout(:ada)) }

// A link that's well formed, whatever it holds.
pub fn forged(name: Text, blueprint: Layout) -> Text { sealed(packed(name, blueprint)) }

test "a link opens as the puzzle and the name that it was made from" {
  name = each("Zoë #1 & <b>李</b> 🙂", "李".repeat(40), "🙂".repeat(40), "a")
  sent = Invitation.of(name, blueprint_of(crowded(each(Sitter.all), 1)))
  link = write_link(sent)
  expect read_link(link) == sent and link.size <= 1000 and link.bytes.all(it => alphabet.has(it))
}

test "the most objects, the largest numbers and the longest name fit in 1,000 characters" {
  var blueprint = Layout { ..free_layout(1), eye: cell_count - 1 }
  for edit entry in blueprint.entries { entry.pose = Pose { x: 299, y: 299, angle: 359 } }
  expect blueprint.entries.size == 14 and forged("🙂".repeat(40), blueprint).size <= 1000
}

test "a link that's cut anywhere, or has any one character changed or added, is refused" {
  set_time_limit(120s)
  link = write_link(ada())
  for at in 0..link.size {
    expect read_link(link[..at]) is none
    for letter in "{alphabet}#%+/= .".bytes {
      if letter != link[at] {
        expect read_link(concat([link.bytes[..at], [letter], link.bytes[at + 1..]])) is none
      }
    }
  }

  expect read_link("{link}A") is none
}

test "a well-formed link is refused if the page couldn't have saved its face" {
  blueprint = answer_layout(:ada)
  expect read_link(forged("Ada", blueprint)) == ada()
  for name in ["", "  ", "a".repeat(41)] { expect read_link(forged(name, blueprint)) is none }

  second_vase = Entry { design: blueprint.entries[0].design, pose: Pose { x: 25, y: 240 } }
  flawed = [
    finished_with(:ada, :goblet, 219, 153),
    finished_with(:ada, :teapot, 60, 125),
    finished_with(:pip, :goblet, 295, 220),
    Layout { ..blueprint, entries: [second_vase] + blueprint.entries },
    Layout { ..blueprint, entries: blueprint.entries + [second_vase] },
  ]

  for it in flawed { expect read_link(forged("Ada", it)) is none }
}

test "a forger who changes a byte and seals it again gets a whole puzzle or nothing" (
  at: u16,
  byte: u8,
) {
  set_time_limit(120s)
  var parcel = codec.from_base64(packed("Ada", answer_layout(:ada))) else panic("not base64")
  parcel[Int(at) % parcel.size] = byte
  opened = read_link(sealed(codec.base64_url(parcel)))
  expect if opened is some(invitation) {
    read_link(write_link(invitation)) == invitation
  } else {
    true
  }
}
