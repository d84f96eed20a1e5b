// The app's emblem.

// The middle of each curl of the fleece.
const curls = [
  (20, 17), (29, 13), (38, 16), (43, 23), (38, 30), (28, 31), (18, 30), (13, 23), (28, 22),
]

pub view Sheep() {
  <svg class="sheep" viewBox="2 2 60 48" aria-hidden="true">
    <path class="legs" d="M19 36v11M25 37v10M35 37v10M41 35v12"/>
    for i, curl in curls key i { <circle class="hide" cx={curl.0} cy={curl.1} r="9.5"/> }
    for i, curl in curls key i { <circle class="fleece" cx={curl.0} cy={curl.1} r="8"/> }
    <ellipse class="hide" cx="52" cy="19" rx="6" ry="8.5" transform="rotate(-30 52 19)"/>
    <ellipse class="hide" cx="44" cy="15" rx="5" ry="2.2" transform="rotate(-25 44 15)"/>
    <circle class="fleece" cx="52.5" cy="17" r="1.2"/>
  </svg>
}
