// A door that stands ajar, for an SVG drawing. The origin is the middle of its threshold.

pub view Door() {
  <g class="door">
    <path class="doorway" d="M-23 0V-52A23 23 0 0 1 23-52V0Z"/>
    <path class="leaf" d="M-23 0V-52Q-21-71 3-73V8Z"/>
    <circle class="knob" cx="-3" cy="-29" r="2.5"/>
  </g>
}
