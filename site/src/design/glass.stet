import json { Json }

// `glow` is the color where the sun comes straight through, and `shade` where the glass is thick.
pub table Glass | label: Str | color: Literal | glow: Literal | shade: Literal {
  ruby          | "Ruby"     | "#d21f35"      | "#ff6a55"     | "#850c25"
  coral         | "Coral"    | "#f4694c"      | "#ffab80"     | "#c53a2c"
  amber         | "Amber"    | "#f59a1b"      | "#ffd063"     | "#c4600a"
  gold          | "Gold"     | "#fbcf3b"      | "#fff39a"     | "#dd9c12"
  cream         | "Cream"    | "#fbeec1"      | "#fffdf0"     | "#e6c988"
  lime          | "Lime"     | "#a4cc45"      | "#e2f58c"     | "#62962a"
  emerald       | "Emerald"  | "#1c9658"      | "#6fdc8c"     | "#0a5a3c"
  teal          | "Teal"     | "#149ba0"      | "#6ee0d2"     | "#085d6e"
  sky           | "Sky"      | "#7cc4ee"      | "#d2f1ff"     | "#4090d0"
  cobalt        | "Cobalt"   | "#2453c9"      | "#5f9dff"     | "#142578"
  violet        | "Violet"   | "#7543bd"      | "#b98af5"     | "#411f7e"
  plum          | "Plum"     | "#a32a78"      | "#e86cb0"     | "#5f1250"
  rose          | "Rose"     | "#f590b1"      | "#ffd3de"     | "#d5558a"
  frost         | "Frost"    | "#e2eef0"      | "#ffffff"     | "#b0cbd6"
}

pub Glass is Json
