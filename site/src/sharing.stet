// Keeps the lacing, the foot and the fit in the page's address, so that they outlast a reload and
// can be sent to a friend.
import browser
import icons { Icon }
import router
import widgets/toasts
import ./bench
import ./shoe { Shoe }

task keep_address {
  restart on bench.shoe.lace.threading, bench.shoe.foot.shape, bench.shoe.foot.fit, router.url

  wanted = address_of(bench.shoe)
  if wanted != address_of(bench.shoe_in_address()) { router.replace(wanted) }
}

fn address_of(shoe: Shoe) -> Href {
  (lacing, shape, fit) = (shoe.lace.threading.spelled(), shoe.foot.shape, shoe.foot.fit)
  if fit == :even { return "?lacing={lacing}&foot={shape.name}" }
  "?lacing={lacing}&foot={shape.name}&fit={fit.name}"
}

action copy_link() {
  skip if running

  if await Clipboard.write(window.location.href) {
    toasts.show("Copied a link to this lacing.", kind: :success)
  } else {
    toasts.show("This browser wouldn't copy it. The link is in the address bar.", kind: :error)
  }
}

pub view CopyLink() {
  <button class="ghost small" on.click={copy_link()}><Icon name={icons.link}/>"Copy link"</button>
}
