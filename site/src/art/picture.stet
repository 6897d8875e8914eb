// The picture that faces each page.
import ./marsh { Clouds, Marsh, NearReeds, Sun }
import ./nest { Unhatched }
import ./stage { Stage }

pub view CoverPicture() {
  <Stage
    light={:dawn}
    label="Two speckled eggs in a nest among reeds. Two voices rise from the larger one."
  >
    <Sun x={610} y={420}/>
    <Clouds/>
    <Marsh/>
    <Unhatched/>
    <NearReeds/>
  </Stage>
}
