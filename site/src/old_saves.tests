// Tables and faces are saved as recipes and poses, so they come back the same only for as long as
// each recipe makes the same object. If one of these fails, players' saved work would change.
import json
import test_tabs
import ./guest { Invitation }
import ./helpers { score_of }
import ./link { read_link }
import ./objects/design { Design, Kind }
import ./piece { Piece, Pose }
import ./player {
  Stored, guest_names, heading, likeness_shown, link_to, open_studio, play_rounds, stored_in,
}
import ./progress { Progress }
import ./puzzle { answer_layout }
import ./tabletop { Tabletop }

// How many cells the object covers, and the sum of their numbers.
table cells_as_saved(kind: Kind) -> (Int, Int) {
  :vase        => (2880, 131264928)
  :goblet      => (3679, 159515130)
  :candlestick => (1401, 66223338)
  :bottle      => (1816, 84584344)
  :teapot      => (2836, 128408593)
  :cup         => (2182, 98174351)
  :spoon       => (1182, 51535458)
  :banana      => (1412, 64517871)
  :key         => (1253, 55921890)
  :scissors    => (1459, 67343430)
  :shoe        => (1470, 65875817)
  :boot        => (2397, 107285893)
  :pipe        => (1215, 53326394)
  :telephone   => (1500, 66487200)
}

test "a recipe makes the object that it made when it was saved" {
  design = Design { kind: each(Kind.all), recipe: "qdwmhtzbkfoxsjcvlpaeyrgu" }
  piece = Piece.at(0, design, Pose { x: 150, y: 150, angle: 37 }) else panic("off the table")
  expect (piece.cells.size, piece.cells.sum()) == cells_as_saved(design.kind)
}

const pip_finished = [
  `{"latest":"pip","layouts":{"pip":{"entries":[`,
  `{"design":{"kind":"vase","recipe":"avazzzagzczxlakhuzvbxpob"},`,
  `"pose":{"x":172,"y":225,"angle":234}},`,
  `{"design":{"kind":"goblet","recipe":"setrgqfpttjryzcrskkamerq"}},`,
  `{"design":{"kind":"teapot","recipe":"pqzfzzzmzzjaydehadydalpe"},`,
  `"pose":{"x":202,"y":62,"angle":257}},`,
  `{"design":{"kind":"spoon","recipe":"qfveyzmzarpxrejoedsdkdqj"},`,
  `"pose":{"x":129,"y":66,"angle":75}},`,
  `{"design":{"kind":"banana","recipe":"zezvakzpsagbuvhprlrzxxaz"},`,
  `"pose":{"x":89,"y":141,"angle":81}},`,
  `{"design":{"kind":"key","recipe":"cszmjhryzazcysnzahmtnguq"},`,
  `"pose":{"x":210,"y":151,"angle":1}},`,
  `{"design":{"kind":"boot","recipe":"rlaavzdkeechwvseacslaixr"},`,
  `"pose":{"x":110,"y":211,"angle":20}}],`,
  `"eye":37975}},"best_scores":{"pip":96}}`,
]

// The goblet is a spare, drawn from a seed. If that changed, the whole table would be dropped.
test "a table that was saved by an earlier version is given back, with the same likeness" {
  progress = json.decode<Progress>(pip_finished.join(""))
  expect progress.latest == :pip and progress.best_for(:pip) == 96
  expect score_of(Tabletop.from_layout(progress.layout_for(:pip)).board, :pip) == 96
}

const link_to_ada = [
  "013c603ee391g98wsmatiENBZGEZV5SmBVA7sXuLrfiyTOnAclxYGHB4emF6YWF6ZndhamNpdnhleWdhZ3",
  "lscRhgGLgZWgHAbnhYGGtqa3ZhaXJwbnJ4dGFoa2hrenNrcnlnaBjZGJkBwEmoWBhod2Fhb2FremFhemt6",
  "eGxtYnFqYWZubWEYPBh6GGnABrVYGG5mcWtzcnphanhwbWl3amZodXVweHpqZRicGPgZAwHAdVdYGHhma2",
  "Flenp6Z3hoYWtsZGFhYXZhem94ZRh-GEgYj8Dk4VgYc3dhdmFhemNpcnppaGFiemxlbnhjZHpwGLwYRRgy",
]

test "a link that was sent by an earlier version opens as the same puzzle" {
  expect read_link(link_to_ada.join("")) == Invitation.of("Ada", answer_layout(:ada))
}

const vera_finished = [
  `{"entries":[`,
  `{"design":{"kind":"vase","recipe":"pxzazaazfwajcivxeygagylq"},`,
  `"pose":{"x":96,"y":184,"angle":346}},`,
  `{"design":{"kind":"goblet","recipe":"kjkvairpnrxtahkhkzskrygh"},`,
  `"pose":{"x":217,"y":153,"angle":1}},`,
  `{"design":{"kind":"teapot","recipe":"hwaaoakzaazkzxlmbqjafnma"},`,
  `"pose":{"x":60,"y":122,"angle":105}},`,
  `{"design":{"kind":"scissors","recipe":"nfqksrzajxpmiwjfhuupxzje"},`,
  `"pose":{"x":156,"y":248,"angle":259}},`,
  `{"design":{"kind":"shoe","recipe":"xfkaezzzgxhakldaaavazoxe"},`,
  `"pose":{"x":126,"y":72,"angle":143}},`,
  `{"design":{"kind":"pipe","recipe":"swavaazcirzihabzlenxcdzp"},`,
  `"pose":{"x":188,"y":69,"angle":50}}],"eye":37975}`,
]

// All that the page stored when Vera's link was opened, and she was finished in six rounds.
fn vera_as_stored() -> Stored {
  layout = vera_finished.join("")
  var stored = Stored()
  stored["guests"] = `{"cards":[],"arrivals":1,"latest":` + layout + `}`
  stored["guest/" + layout] = `{"name":"Vera","place":0,"layout":` + layout + `,"best":100}`
  stored
}

test "a guest that was saved under its own key opens as it was left" with test_tabs {
  tab = open_studio(stored: vera_as_stored())
  expect heading(tab) == "guest Vera" and likeness_shown(tab) == 100
  expect guest_names(tab) == ["Vera"] and tab.is_visible("Guest Vera, best 100%")
}

test "a guest is still saved as that very text, which an older tab can read" with test_tabs {
  tab = open_studio(at: link_to("Vera", answer_layout(:ada)))
  play_rounds(tab, 6)
  expect stored_in(tab) == vera_as_stored()
}

test "a guest that was saved before each had its own key opens as it was left" with test_tabs {
  layout = vera_finished.join("")
  record = `{"name":"Vera","place":0,"layout":` + layout + `,"best":100}`
  var stored = Stored()
  stored["guests"] =
    `{"cards":[[` + layout + `,` + record + `]],"arrivals":1,"latest":` + layout + `}`
  tab = open_studio(stored: stored)
  expect heading(tab) == "guest Vera" and likeness_shown(tab) == 100
  expect guest_names(tab) == ["Vera"] and tab.is_visible("Guest Vera, best 100%")
}
