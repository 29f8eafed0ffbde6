// The countryside behind the branches. None of it means anything.
import ./layout

const peaks = [
  (62, 78), (104, 60), (356, 62), (392, 84), (622, 70), (650, 46), (904, 70), (944, 92),
]

const trees = [
  (36, 158), (62, 172), (92, 160), (24, 392), (52, 402), (160, 380), (186, 394), (220, 596),
  (248, 612), (194, 614), (70, 606), (436, 446), (548, 452), (572, 474), (836, 372), (862, 384),
  (892, 160), (922, 172),
]

const waves = [(800, 622), (880, 600), (948, 574), (930, 622), (966, 392)]

const shore = "M1010 322C960 340 936 362 952 392S992 450 984 500S900 566 830 570S746 600 728 650"

pub view Scenery() {
  <g aria-hidden="true">
    <rect class="land" width={layout.width} height={layout.height}/>
    <path
      class="moor"
      d="M0 0H1000V150C900 210 800 200 700 150S560 130 500 128S380 120 300 160S90 220 0 130Z"
    />
    <path class="meadow" d="M0 370C80 340 170 380 250 350S330 400 320 470S480 520 520 640H0Z"/>
    <path
      class="river"
      d="M-10 214C70 190 150 190 210 222S330 238 410 262S420 400 470 430S530 540 500 650"
    />
    <path class="sea" d="{shore}H1010Z"/>
    for i, (x, y) in peaks key i {
      <path class="peak" transform="translate({x} {y})" d="M-26 14L-4 -18L6 -4L12 -10L28 14Z"/>
    }
    for i, (x, y) in trees key i {
      <g transform="translate({x} {y})">
        <path class="trunk" d="M0 4V13"/>
        <circle class="tree" r={8 + i % 3}/>
      </g>
    }
    for i, (x, y) in waves key i {
      <path class="wave" transform="translate({x} {y})" d="M0 0q5 -5 10 0t10 0"/>
    }
  </g>
}
