import ../drawing/camera { Camera }
import ../drawing/markings

pub view Ground(camera: Camera) {
  <path class="grass" d={camera.area(markings.grass)}/>
  <path class="stripes" d={markings.stripes.map(it => camera.area(it)).join("")}/>
  <path class="paint" d={markings.lines.map(it => camera.line(it)).join("")}/>
}
