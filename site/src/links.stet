// Links to a nest, for sending to a friend.
import browser
import router
import widgets/toasts
import ./rules/roofs { Roof }
import ./rules/round { Seed }

// The nest that the page's address names, if it names one.
pub fn linked_nest() -> (Roof, Seed)? {
  roof = try Roof.from_name(try router.query("roof"))
  number = try (try router.query("nest")).to_int()
  (roof, try Seed.of(number))
}

pub action share(roof: Roof, seed: Seed) {
  skip if running

  link = "{window.location.origin}/?roof={roof.name}&nest={seed}"
  if await Clipboard.write(link) {
    toasts.show("A link to this nest has been copied.", kind: :success)
  } else {
    toasts.show("The link to this nest is {link}", duration: 0s)
  }
}
