// The picture of the rooftop.
import ./heap { Heap }
import ./scale { Scale }
import ./stork { CirclingStork, NewHome }
import ./village { Chimney, Sky, Village }
import ../play

pub view Scene() {
  <svg class="scene {play.phase.name}" viewBox="0 0 640 600" role="group" aria-label="The nest">
    <Sky/>
    <CirclingStork/>
    <g class="camera">
      <NewHome/>
      <Village/>
      <Chimney/>
      <Heap/>
    </g>
    <Scale/>
  </svg>
}
