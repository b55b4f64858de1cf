// Ways to take the advice away: as a link, or on paper.
import browser
import icons { Icon }
import router
import widgets/toasts
import ../rules/link
import ../rules/question { Question }

// A test can't see the browser's print dialog, so it puts its own printer here.
pub port Printer {
  print()
}

pub data BrowserPrinter {}

pub BrowserPrinter is Printer {
  fn print(self) { Window.print() }
}

pub fn question_in_address() -> Question? { link.read(try router.query("q")) }

pub fn has_broken_link() -> Bool {
  router.query("q") is not none and question_in_address() is none
}

pub fn put_in_address(question: Question) { router.replace("?q={link.write(question)}") }

// Puts the next question in the address, and keeps the present one for the browser's Back button.
pub fn step_in_address(present: Question, next: Question) {
  put_in_address(present)
  router.step("?q={link.write(next)}")
}

pub view Sharing(question: Question) {
  action copy_link() {
    skip if running

    put_in_address(question)
    if await Clipboard.write(browser.window.location.href) {
      toasts.show("The link is copied.", kind: :success)
    } else {
      toasts.show("This browser wouldn't copy it. The link is in the address bar.", kind: :warning)
    }
  }

  <div class="row screen-only">
    <button class="small" on.click={copy_link()}><Icon name={icons.link}/>"Copy link"</button>
    <button class="small" on.click={Printer.print()}><Icon name={icons.printer}/>"Print"</button>
  </div>
}
