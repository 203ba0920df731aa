// Your fortune, month by month.
import ../words

const tallest_bar = 100
const baseline = 120

pub view FortuneChart(fortunes: [Int]) {
  peak = fortunes.max() else return
  description = "Your fortune by month, which peaked at {peak}"

  <svg
    class="chart"
    viewBox="-12 0 408 138"
    role="group"
    aria-label={description}
    font-size="12"
    fill="#33241f"
  >
    for i, fortune in fortunes key i {
      height = fortune * tallest_bar / max(peak, 1)
      figure = "{words.date(i + 1)}: {words.crowns(fortune)}"
      <rect
        x={i * 16}
        y={baseline - height}
        width="13"
        height={height}
        fill={if fortune == peak { "#8c2332" } else { "#c99b3a" }}
        tabindex="0"
        role="img"
        aria-label={figure}
        data-tip={figure}
      />
      if fortunes.find(peak) == i {
        <text x={i * 16 + 6} y={baseline - height - 5} text-anchor="middle">
          {peak.with_commas()}
        </text>
      }
    }
    <path d="M0 {baseline}h381" stroke="#33241f"/>
    <text y="135">{words.date(1)}</text>
    <text x={fortunes.size * 16 - 3} y="135" text-anchor="end">{words.date(fortunes.size)}</text>
  </svg>
}
