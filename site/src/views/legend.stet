// The key to the colors of bending.
import ../drawing/brush { Color }
import ../drawing/heat

pub view Legend() {
  <figure class="legend">
    <figcaption>"Bending, as a share of strength"</figcaption>
    for step, color in heat.ramp key step { <Swatch color={color} label="{25 * step}%"/> }
    <Swatch color={heat.overloaded} label="breaks"/>
  </figure>
}

view Swatch(color: Color, label: Str) {
  <span style.border-color="rgb({color.red} {color.green} {color.blue})">{label}</span>
}
