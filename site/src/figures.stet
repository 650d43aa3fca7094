// The small drawings that both the board and the controls use. Each is centered on the origin.
import ./herd { Horse }
import ./meadow { Gate }

const body =
  "M-30-8C-22-14-10-10 0-10C8-10 10-22 18-32L19-42L26-35C32-34 37-26 44-19C47-14 42-9 37-11"
    + "L28-15C27-9 29-2 26 6C21 17 4 17-8 15C-18 17-30 16-34 6C-36 0-34-5-30-8Z"

const legs = "M20 7L35 10L34 23M14 10L25 21L19 31M-26 8L-34 20L-45 24M-18 10L-21 23L-31 32"
const mane = "M20-35C10-38 9-31 4-30C7-25-1-24-2-19C1-16-6-14-6-10C6-6 13-20 20-35Z"
const tail = "M-32-6C-40-20-48-8-54-12C-55 0-48 9-42 7C-39 4-39-1-34 1Z"

pub view WoodenHorse(horse: Horse, turning: Str = "rotate(0)") {
  <g class="figure side-{horse.side.name}">
    <g transform="{turning} scale(0.62)">
      <path class="leg-outline" d={legs}/>
      <path class="hair" d={tail}/>
      <path class="coat" d={body}/>
      <path class="legs" d={legs}/>
      <path class="hair" d={mane}/>
      <path class="bridle" d="M39-23L34-13M26-3Q18 0 10-8"/>
      <circle class="eye" cx="29" cy="-26" r="2.2"/>
    </g>
    // The saddle's shape tells the sides apart, for someone who can't go by their colors.
    <rect
      class="saddle"
      x="-12"
      y="-9"
      width="19"
      height="19"
      rx={if horse.side == :children { 10 } else { 2 }}
    />
    <text x="-2.5" y="6">"{horse.number}"</text>
  </g>
}

table emblem_path(gate: Gate) -> Str {
  :sun    => "M0-6.5A6.5 6.5 0 1 0 .01-6.5ZM0-13V-10M0 13V10M-13 0H-10M13 0H10M9-9L7-7M-9 9L-7 7M9 9L7 7M-9-9L-7-7"
  :heart  => "M0 11C-19-2-8-16 0-5C8-16 19-2 0 11Z"
  :moon   => "M0-11A11 11 0 1 0 10 4A9 9 0 0 1 0-11Z"
  :clover => "M0 0C-13-15 13-15 0 0C16-9 15 14 0 1V12V1C-15 14-16-9 0 0Z"
  :star   => "M0-12L3.4-4.2L12-3.4L5.5 2.3L7.4 10.6L0 6.2L-7.4 10.6L-5.5 2.3L-12-3.4L-3.4-4.2Z"
}

pub view Emblem(gate: Gate, scale: F64 = 1.0) {
  <path class="emblem" d={emblem_path(gate)} transform="scale({scale})"/>
}
