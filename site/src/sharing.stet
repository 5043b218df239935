// Keeps the lacing and the foot in the page's address, so that they outlast a reload and can be
// sent to a friend.
import browser
import icons { Icon }
import router
import widgets/toasts
import ./bench

task keep_address {
  restart on bench.shoe.lace.threading, bench.shoe.foot.shape, router.url

  (threading, shape) = (bench.shoe.lace.threading, bench.shoe.foot.shape)
  named = bench.shoe_in_address()
  if threading != named.lace.threading or shape != named.foot.shape {
    router.replace("?lacing={threading.spelled()}&foot={shape.name}")
  }
}

action copy_link() {
  skip if running

  if await Clipboard.write(window.location.href) {
    toasts.show("Copied a link to this lacing.", kind: :success)
  } else {
    toasts.show("This browser wouldn't copy it. The link is in the address bar.", kind: :error)
  }
}

pub view CopyLink() {
  <button class="ghost small" on.click={copy_link()}><Icon name={icons.link}/>"Copy link"</button>
}
