// The picture that's played with.
import ./bench
import ./lace_picture { LacePicture }
import ./shoe_picture { ShoePicture }

// The picture always shows this many millimeters from top to bottom, and as many across as fit.
const height = 340.0

pub view Stage() {
  <svg
    viewBox="-600 0 1200 {height}"
    preserveAspectRatio="xMidYMid slice"
    role="group"
    aria-label="The shoe"
  >
    <ShoePicture shoe={bench.shoe}/>
    <LacePicture shoe={bench.shoe} drape={bench.drape}/>
  </svg>
}
