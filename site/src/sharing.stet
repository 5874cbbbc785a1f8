// Gives out links to a story, and reads the one that the page was opened by.
import browser
import router
import widgets/dialog
import widgets/toasts
import ./story/link
import ./story/story { Place }

// This is the clipboard, behind a port of the page's own so that a test can have it refuse.
pub port Copier {
  write(text: Str) within 1m -> copied | refused
}

pub data BrowserCopier {}

pub BrowserCopier is Copier {
  fn write(self, text: Str) -> Copier.write {
    if await Clipboard.write(text) { :copied } else { :refused }
  }
}

// A link that the browser wouldn't copy.
var uncopied: Text? = none

pub action copy_link(place: Place) {
  restart if running

  address = "{window.origin}{window.location.pathname}#{link.write(place)}"
  if await Copier.write(address) is :copied {
    toasts.show("The link is copied.", kind: :success)
  } else {
    @uncopied = address
  }
}

pub view UncopiedLink() {
  if @uncopied is some(address) {
    <dialog.Dialog aria-label="Link" on.close={@uncopied = none}>
      <label>
        "This browser wouldn't copy the link, so here it is."
        <input readonly value={address} on.mount={element.select()}/>
      </label>
      <div class="confirm-buttons"><button on.click={@uncopied = none}>"Close"</button></div>
    </dialog.Dialog>
  }
}

// Says so if the address has a link that can't be read.
pub fn linked_place() -> Place? {
  if router.fragment().is_empty() { return none }
  place = link.read(router.fragment())
  if place is none {
    message = "That link is damaged or cut short, so here is an ordinary sheet."
    toasts.show(message, kind: :warning, duration: 20s)
  }

  place
}

// Going to a link from this page changes at most what follows the #, so the browser doesn't open
// it, or ask before it does. It sends popstate, even if the address is just as it was.
task open_links {
  loop {
    await Window.wait_for(["popstate"])
    window.location.reload()
  }
}
