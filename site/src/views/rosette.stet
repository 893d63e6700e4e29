import ../rules/judge { Ribbon }

table placing(ribbon: Ribbon) -> Str {
  :blue   => "1st"
  :red    => "2nd"
  :yellow => "3rd"
}

pub view Rosette(ribbon: Ribbon) {
  <svg
    class="rosette ribbon-{ribbon.name}"
    viewBox="-32 -32 64 90"
    role="img"
    aria-label={ribbon.label}
  >
    <path class="tails" d="M-14 10 -24 52 -13 46 -6 56 0 20 6 56 13 46 24 52 14 10Z"/>
    for petal in 0..16 {
      <circle class="petal" cy="-23" r="7" transform="rotate({22.5 * F64(petal)})"/>
    }
    <circle class="petal" r="23"/>
    <circle r="17" fill="#fff6dc"/>
    <text y="5.5" text-anchor="middle">{placing(ribbon)}</text>
  </svg>
}
