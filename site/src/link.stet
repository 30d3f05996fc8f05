// Writes an invitation as the part of a link that follows the "#", and reads it back.
import bytes { Bytes }
import codec
import ./grid { Cell, Coordinate }
import ./guest { Invitation }
import ./objects/design { Design, Kind }
import ./objects/recipe { Recipe }
import ./piece { Degrees, Pose }
import ./seal { sealed, unsealed }
import ./tabletop { Entry, Layout }

// This is flatter than an Entry, since fourteen of those wouldn't fit in a link.
data Placed { kind: Kind, recipe: Recipe, x: Coordinate, y: Coordinate, angle: Degrees }
type Objects = List<Placed> where it.size <= 100

data Parcel { name: Text, objects: Objects, eye: Cell }
Parcel is Bytes

fn Placed.of(entry: Entry) -> Placed {
  Pose { x, y, angle } = entry.pose else panic("a guest's blueprint has an object on the shelf")
  Placed { kind: entry.design.kind, recipe: entry.design.recipe, x, y, angle }
}

fn Placed.entry(self) -> Entry {
  Entry {
    design: Design { kind: @kind, recipe: @recipe },
    pose: Pose { x: @x, y: @y, angle: @angle },
  }
}

fn packed(name: Text, blueprint: Layout) -> Text {
  claim unpacked(result) == some((name, blueprint))

  parcel = Parcel {
    name,
    objects: blueprint.entries.map(entry => Placed.of(entry)),
    eye: blueprint.eye,
  }

  codec.base64_url(bytes.encode(parcel))
}

fn unpacked(text: [u8]) -> (Text, Layout)? {
  parcel = try bytes.try_decode<Parcel>(try codec.from_base64_exact(text, codec.base64_url_safe))
  (parcel.name, Layout { entries: parcel.objects.map(it => it.entry()), eye: parcel.eye })
}

pub fn write_link(invitation: Invitation) -> Text {
  claim result.size <= 1000 and codec.is_alphanumeric_or(result, "-_")

  sealed(packed(invitation.name, invitation.guest.blueprint))
}

// This is none if the link is damaged, or has a face that the page couldn't have saved.
pub fn read_link(link: [u8]) -> Invitation? {
  claim if unsealed(link) is none { result is none }

  (name, blueprint) = try unpacked(try unsealed(link))
  Invitation.of(name, blueprint) catch _ { return none }
}

// A link that the page made always opens as the very same puzzle, with the same name.
pub proof fn opens_as_sent(name: Text, blueprint: Layout) {
  claim if Invitation.of(name, blueprint) returns sent
      and write_link(sent) returns link
      and read_link(link) returns opened {
    opened == sent
  }
}
