// The picture that's played with.
import ./bench
import ./empty_eyelets { EmptyEyelets }
import ./lace_picture { LacePicture }
import ./markers
import ./pointers { picture_height }
import ./shoe_picture { ShoePicture }

pub view Stage(shows_foot: Bool) {
  <svg
    id="stage"
    viewBox="-600 0 1200 {picture_height}"
    preserveAspectRatio="xMidYMid slice"
    role="group"
    aria-label="The shoe"
    class.can-grab={pointers.hovered is not none}
    class.grabbing={pointers.is_pressed}
    on.pointerdown={pointers.press(event)}
    on.pointermove={pointers.move(event)}
    on.pointerup={pointers.lift(event)}
    on.pointercancel={pointers.cancel(event.id)}
    on.pointerleave={pointers.hover(none)}
  >
    <ShoePicture shoe={bench.shoe} shows_foot={shows_foot}/>
    if pointers.hovered is some(:strand(strand)) {
      <markers.Glow shoe={bench.shoe} drape={bench.drape} strand={strand}/>
    }
    <markers.Slipping shoe={bench.shoe}/>
    <LacePicture shoe={bench.shoe} drape={bench.drape}/>
    <markers.Fingertips shoe={bench.shoe}/>
    <EmptyEyelets/>
  </svg>
}
