// A drawing of a jersey.
import ../../share/kit { Colors, Cut, Pattern }

// For a style that's shown before there's a team.
pub const league_colors = Colors { body: :orange, trim: :black }

table torso(cut: Cut) -> Literal {
  :sleeveless => "M63 10H80Q100 36 120 10H137Q137 60 154 70V188Q100 197 46 188V70Q63 60 63 10Z"
  else        => "M80 10Q100 26 120 10L148 19L154 70V188Q100 197 46 188V70L52 19Z"
}

table sleeves(cut: Cut) -> Literal {
  :sleeveless    => ""
  :short_sleeves => "M52 19Q30 32 13 72L42 86L54 60ZM148 19Q170 32 187 72L158 86L146 60Z"
  :long_sleeves  => "M52 19Q22 36 9 166L33 170L54 60ZM148 19Q178 36 191 166L167 170L146 60Z"
}

// The collar, and the armholes or the cuffs.
table piping(cut: Cut) -> Literal {
  :sleeveless    => "M79 11Q100 39 121 11M135 11Q135 61 153 72M65 11Q65 61 47 72"
  :short_sleeves => "M79 12Q100 29 121 12M15 70L43 83M185 70L157 83"
  :long_sleeves  => "M79 12Q100 29 121 12M10 163L33 167M190 163L167 167"
}

table decoration(pattern: Pattern) -> Literal {
  :plain       => ""
  :side_panels => "M46 70H51L57 190L46 188ZM154 70H149L143 190L154 188Z"
  :hem_stripes => "M46 164H154V168H46ZM46 172H154V181H46Z"
}

// A name with more letters than this is squeezed to fit between the shoulders.
const letters_that_fit = 8

// `lettering` is a player's name on the back, or a team's on the front. `unknown` stands in for a
// number that isn't settled.
pub view Jersey(
  colors: Colors,
  cut: Cut = :sleeveless,
  pattern: Pattern = :plain,
  lettering: Str = "",
  number: Int? = none,
  unknown: Str = "",
  ...svg,
) {
  live digits = if number is some(worn) { "{worn}" } else { "{unknown}" }
  live is_long = lettering.char_count() > letters_that_fit

  <svg
    class="jersey"
    viewBox="0 0 200 200"
    role="img"
    aria-label="Jersey {lettering} {@digits}"
    ...
  >
    <path class="cloth" d={sleeves(cut)} fill={colors.body.fabric}/>
    <path class="cloth" d={torso(cut)} fill={colors.body.fabric}/>
    <path d={decoration(pattern)} fill={colors.trim.fabric}/>
    <path class="piping" d={piping(cut)} stroke={colors.trim.fabric}/>
    <text
      class="lettering"
      x="100"
      y="80"
      fill={colors.body.ink}
      textLength={if @is_long { "84" }}
      lengthAdjust="spacingAndGlyphs"
    >
      {lettering}
    </text>
    <text class="jersey-number" x="100" y="150" fill={colors.body.ink}>{@digits}</text>
  </svg>
}
