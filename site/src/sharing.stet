// Sends a puzzle as a link, and takes in one that's in the address.
import browser
import router
import widgets/toasts
import ./guests
import ./link { read_link, write_link }
import ./saves
import ./tabletop { Layout }

// This is a port so that a test can be a browser that won't copy.
pub port Copier {
  write(text: Str) within forever -> copied | refused
}

pub data BrowserCopier {}

pub BrowserCopier is Copier {
  fn write(self, text: Str) -> Copier.write {
    if await Clipboard.write(text) { :copied } else { :refused }
  }
}

// A link that the browser wouldn't copy.
pub var to_copy_by_hand: Text? = none

pub action copy_link(name: Text, saved: Layout) {
  restart if running

  invitation = guests.invite(name, saved) else return
  link = "{window.origin}{router.url.cut('#').0}#{write_link(invitation)}"
  if await Copier.write(link) is :copied {
    toasts.show("The link to “{name}” is copied.", kind: :success)
  } else {
    @to_copy_by_hand = link
  }
}

pub fn put_link_away() { @to_copy_by_hand = none }

task open_links {
  restart on router.url

  address = copy router.url
  (page, some(puzzle)) = address.cut('#') else return
  if puzzle.is_empty() { return }
  router.replace(Href.on_this_site(page) else "./")
  match read_link(puzzle) {
    some(invitation) => {
      guests.receive(invitation)
      saves.stay_with_link(invitation.guest.blueprint)
    }
    none => toasts.show("This link isn't a whole puzzle.", kind: :error, duration: 10s)
  }
}
