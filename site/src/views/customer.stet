// Draws the regulars. The origin is in the middle of the face.
import ../rules/basket { Regular }
import ../rules/weighing { Mood }

type Hairdo = bob | bun | curls | beret | crop

table hair_behind(hairdo: Hairdo) -> Literal {
  :bob   => "M-52,40Q-62,-52 0,-54Q62,-52 52,40Z"
  :bun   => "M-19,-46a19,19 0 1 1 38,0Z"
  :curls => "M-42,20a9,9 0 0 1 -10,-36a9,9 0 0 1 26,-28a9,7 0 0 1 52,0a9,9 0 0 1 26,28a9,9 0 0 1 -10,36Z"
  :beret => "M-3,-54l3,-12l6,1l-1,12Z"
  :crop  => ""
}

table hair_on_top(hairdo: Hairdo) -> Literal {
  :bob   => "M-45,-4Q-44,-50 0,-49Q44,-50 45,-4Q20,-14 8,-32Q-14,-12 -45,-4Z"
  :bun   => "M-45,-2Q-46,-48 0,-48Q46,-48 45,-2Q30,-24 0,-32Q-30,-24 -45,-2Z"
  :curls => "M-42,-16Q-36,-48 0,-48Q36,-48 42,-16Q0,-42 -42,-16Z"
  :beret => "M-42,-20Q-66,-34 -30,-52Q20,-66 52,-40Q58,-26 40,-24Q0,-34 -42,-20Z"
  :crop  => "M-44,-4Q-52,-50 -6,-52Q20,-60 34,-42Q48,-34 44,-4Q38,-24 26,-27Q-10,-20 -34,-26Z"
}

type Look { hairdo: Hairdo, hair: Literal, skin: Literal, coat: Literal }

table look_of(customer: Regular) -> Look {
  :ada   => Look { hairdo: :bob, hair: "#b5481f", skin: "#f8d3b4", coat: "#35796b" }
  :bruno => Look { hairdo: :beret, hair: "#2f3550", skin: "#eab994", coat: "#b9503c" }
  :cleo  => Look { hairdo: :curls, hair: "#2a1c18", skin: "#b57a52", coat: "#7a5aa6" }
  :dev   => Look { hairdo: :crop, hair: "#1f1a1c", skin: "#c9915f", coat: "#3f6fae" }
  :edith => Look { hairdo: :bun, hair: "#a9a6b0", skin: "#f6d6c2", coat: "#a04a74" }
  :femi  => Look { hairdo: :beret, hair: "#b23a2e", skin: "#a06a46", coat: "#4f7d3c" }
  :greta => Look { hairdo: :bun, hair: "#dba640", skin: "#f5cba8", coat: "#2f6684" }
  :hugo  => Look { hairdo: :crop, hair: "#74452a", skin: "#f0c29e", coat: "#566070" }
}

table mouth(mood: Mood) -> Literal {
  :waiting   => "M-8,21Q0,25 8,21"
  :delighted => "M-17,15Q0,46 17,15Z"
  :content   => "M-14,19Q0,31 14,19"
  :lucky     => "M-7,24a7,8 0 1 0 14,0a7,8 0 1 0 -14,0Z"
  :cheated   => "M-13,28Q0,15 13,28"
}

table brows(mood: Mood) -> Literal {
  :cheated             => "M-24,-16L-9,-9M24,-16L9,-9"
  :lucky or :delighted => "M-23,-14Q-16,-21 -9,-16M23,-14Q16,-21 9,-16"
  else                 => "M-22,-11Q-16,-15 -10,-12M22,-11Q16,-15 10,-12"
}

pub view Customer(customer: Regular, mood: Mood) {
  look = look_of(customer)
  is_mouth_open = mood is :delighted | :lucky

  <path fill={look.hair} d={hair_behind(look.hairdo)}/>
  <path fill={look.coat} d="M-70,148V104Q-70,50 0,48Q70,50 70,104V148Z"/>
  <path fill={look.skin} d="M-14,36V52Q0,68 14,52V36Z"/>
  <circle fill={look.skin} r="44"/>
  <path fill={look.hair} d={hair_on_top(look.hairdo)}/>
  for side in [-1, 1] {
    <circle fill="#e2604a" opacity="0.28" cx={side * 28} cy="14" r="8"/>
    <circle fill="#2c1a12" cx={side * 16} r="4.2"/>
  }
  <g fill="none" stroke="#2c1a12" stroke-width="3" stroke-linecap="round" stroke-linejoin="round">
    <path d={brows(mood)}/>
    <path fill={if is_mouth_open { "#7c2a22" } else { "none" }} d={mouth(mood)}/>
  </g>
}
