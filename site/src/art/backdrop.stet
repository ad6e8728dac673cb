// Far hills in the mist, behind the page.

pub view Backdrop() {
  <svg
    class="backdrop"
    viewBox="0 0 1600 900"
    preserveAspectRatio="xMidYMax slice"
    aria-hidden="true"
  >
    <circle class="sun" cx="1520" cy="370" r="56"/>
    <path d="M0 470 Q50 300 110 380 T210 520 Q270 420 330 560 T640 720 Q900 760 1180 720 Q1320 700 1370 540 Q1420 380 1480 470 Q1540 330 1600 420 V900 H0 Z"/>
    <path d="M0 640 Q70 520 140 630 T420 760 Q700 830 1000 790 T1400 720 Q1480 560 1540 640 T1600 660 V900 H0 Z"/>
    <path d="M0 790 Q160 740 380 830 T900 860 Q1200 870 1380 820 T1600 790 V900 H0 Z"/>
  </svg>
}
