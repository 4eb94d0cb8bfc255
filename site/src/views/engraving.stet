// Draws an elevation in the manner of an old engraving. The units are millimetres, and since y runs
// downward in SVG, the ground is at 0 and the rest is negative.
import ../proof/elevation { Deck, Elevation, Guide, Tier }

const gutter = 130
const caption_room = 760
const hatchings = 4

// The patterns that all the drawings share. Draw this once.
pub view Hatchings() {
  <svg class="hatchings" aria-hidden="true">
    <defs>
      for number, angle in [45, 0, 135, 90] key number {
        <pattern
          id="hatch-{number}"
          width="26"
          height="26"
          patternUnits="userSpaceOnUse"
          patternTransform="rotate({angle})"
        >
          <path d="M0 13H26" stroke-width="2.6"/>
        </pattern>
      }
      <pattern
        id="shade"
        width="14"
        height="14"
        patternUnits="userSpaceOnUse"
        patternTransform="rotate(-55)"
      >
        <path d="M0 7H14" stroke-width="4.5"/>
      </pattern>
      <pattern id="grain" width="160" height="18" patternUnits="userSpaceOnUse">
        <path d="M0 9q40 -9 80 0t80 0" stroke-width="3.5"/>
      </pattern>
    </defs>
  </svg>
}

// Drawings that stand side by side share a scale if they're given one `frame`.
pub view Engraving(drawing: Elevation, has_captions: Bool = false, frame: (Int, Int) = (0, 0)) {
  half = max(drawing.width(), frame.0) / 2 + gutter
  height = max(drawing.height(), frame.1) + if drawing.guide is none { 40 } else { 170 }
  width = 2 * half + if has_captions { caption_room } else { 0 }
  contents = drawing.tiers.map(tier => tier.caption).join(", ")

  <svg
    class="engraving"
    role="img"
    aria-label="From the bottom up: {contents}"
    viewBox="{-half} {-height} {width} {height + 60}"
  >
    <path class="shade" d="M{-half} 0H{half}l-70 46H{70 - half}z"/>
    <path class="edge" d="M{-half} 0H{half}"/>
    if drawing.deck is some(deck) { <Boards deck={deck}/> }
    for tier in drawing.tiers {
      <g
        class="tier accent-{tier.accent.name}"
        class.crushed={tier.is_crushed}
        style.translate="0 {-tier.top()}px"
      >
        <Cartons tier={tier}/>
        if has_captions { <Caption tier={tier} left={half}/> }
      </g>
    }
    if drawing.guide is some(guide) {
      <RuledGuide guide={guide} half={half} top={drawing.height()}/>
    }
  </svg>
}

view Boards(deck: Deck) {
  (left, plank, block) = (-deck.width / 2, deck.height / 5, deck.width / 9)

  <g class="wood">
    <rect x={left} y={-deck.height} width={deck.width} height={plank}/>
    <rect x={left} y={-plank} width={deck.width} height={plank}/>
    for place in 0..=2 {
      <rect
        x={left + place * (deck.width - block) / 2}
        y={plank - deck.height}
        width={block}
        height={deck.height - 2 * plank}
      />
    }
  </g>
}

view Cartons(tier: Tier) {
  (left, middle) = (-tier.width() / 2, tier.height / 2)

  for place, face in tier.faces key place {
    <g transform="translate({left + tier.faces[..place].sum()} 0)">
      <Carton
        width={face}
        height={tier.height}
        hatching={(tier.stop - 1) % hatchings}
        is_crushed={tier.is_crushed}
      />
    </g>
  }
  <circle class="roundel" cy={middle} r="62"/>
  <text class="stop-number" y={middle}>"{tier.stop}"</text>
  match tier.accent {
    :pressing => <path class="arrow" d="M{left - 65} {middle - 45}v90m-28 -36l28 36l28 -36"/>
    :lifted => <path class="arrow" d="M{left - 65} {middle + 45}v-90m-28 36l28 -36l28 36"/>
    :delivered => <path class="arrow" d="M{left - 25} {middle}h-90m36 -28l-36 28l36 28"/>
    :plain | :faulty | :set_down => {}
  }
}

// A crushed carton's walls buckle inward, and it has a crease across it.
view Carton(width: Int, height: Int, hatching: Int, is_crushed: Bool) {
  buckle = if is_crushed { width / 11 } else { 0 }
  (waist, lid, tape) = (height / 2, min(height / 5, 34), width / 8)

  <path
    class="hatch-{hatching}"
    d="M0 0H{width}L{width - buckle} {waist}L{width} {height}H0L{buckle} {waist}z"
  />
  <path
    class="shade"
    d="M{width} 0L{width - buckle} {waist}L{width} {height}H0l{lid} {-lid / 2}H{width - tape}L{width - tape - buckle} {waist}L{width - tape} {lid}z"
  />
  <rect class="tape" x={(width - tape) / 2} width={tape} height={2 * lid}/>
  if is_crushed {
    <path
      class="edge"
      d="M{buckle} {waist}L{width / 3} {waist - lid}L{width / 2} {waist + lid}L{width * 3 / 4} {waist - lid / 2}L{width - buckle} {waist}"
    />
  }
}

view Caption(tier: Tier, left: Int) {
  shown = if tier.caption.char_count() > 19 {
    "{tier.caption.first_chars(18)}…"
  } else {
    tier.caption
  }

  <path class="leader" d="M{tier.width() / 2 + 20} {tier.height / 2}H{left - 20}"/>
  <text class="caption" x={left} y={tier.height / 2}>{shown}</text>
}

view RuledGuide(guide: Guide, half: Int, top: Int) {
  <g class="guide">
    match guide {
      :ceiling(height) => {
        <path d="M{-half} {-height}H{half - 30}M{30 - half} {-height}V{-top - 40}"/>
        <text x={10 - half} y={-top - 90}>"limit {height} mm"</text>
      }
      :edges(width, overhang) => {
        <path d="M{-width / 2} 0V{-top - 130}M{width / 2} 0V{-top - 130}"/>
        <path class="measure" d="M{width / 2} {-top - 90}h{overhang}m0 -30v60"/>
        <text x={width / 2 + overhang + 30} y={-top - 90}>"{overhang} mm"</text>
      }
    }
  </g>
}
