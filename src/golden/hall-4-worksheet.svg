<svg xmlns="http://www.w3.org/2000/svg" width="181.0mm" height="253.4mm" viewBox="50 80 2000 2800" style="margin: 0 auto" font-family="Helvetica, Arial, 'Liberation Sans', sans-serif" fill="#2b2633">
<title>Divide the Banquet Hall: worksheet for hall 4</title>
<rect x="50" y="80" width="2000" height="2800" fill="#fff"/>
<polygon points="178,106 242,118 210,170" fill="#e8a0a0"/>
<polygon points="258,121 322,129 290,183" fill="#f4cf7a"/>
<polygon points="338,130 402,135 370,191" fill="#9cc9b4"/>
<polygon points="418,135 482,135 450,194" fill="#9dbbe0"/>
<polygon points="498,135 562,130 530,191" fill="#e8a0a0"/>
<polygon points="578,129 642,121 610,183" fill="#f4cf7a"/>
<polygon points="658,118 722,106 690,170" fill="#9cc9b4"/>
<path d="M150 100q300 72 600 0" fill="none" stroke="#2b2633" stroke-width="3"/>
<polygon points="778,106 842,118 810,170" fill="#9dbbe0"/>
<polygon points="858,121 922,129 890,183" fill="#e8a0a0"/>
<polygon points="938,130 1002,135 970,191" fill="#f4cf7a"/>
<polygon points="1018,135 1082,135 1050,194" fill="#9cc9b4"/>
<polygon points="1098,135 1162,130 1130,191" fill="#9dbbe0"/>
<polygon points="1178,129 1242,121 1210,183" fill="#e8a0a0"/>
<polygon points="1258,118 1322,106 1290,170" fill="#f4cf7a"/>
<path d="M750 100q300 72 600 0" fill="none" stroke="#2b2633" stroke-width="3"/>
<polygon points="1378,106 1442,118 1410,170" fill="#9cc9b4"/>
<polygon points="1458,121 1522,129 1490,183" fill="#9dbbe0"/>
<polygon points="1538,130 1602,135 1570,191" fill="#e8a0a0"/>
<polygon points="1618,135 1682,135 1650,194" fill="#f4cf7a"/>
<polygon points="1698,135 1762,130 1730,191" fill="#9cc9b4"/>
<polygon points="1778,129 1842,121 1810,183" fill="#9dbbe0"/>
<polygon points="1858,118 1922,106 1890,170" fill="#e8a0a0"/>
<path d="M1350 100q300 72 600 0" fill="none" stroke="#2b2633" stroke-width="3"/>

<text x="1050" y="315" font-family="Georgia, 'Liberation Serif', serif" font-size="104" font-weight="bold" text-anchor="middle">Divide the Banquet Hall</text>
<text x="1050" y="390" font-size="42" fill="#a8323e" text-anchor="middle">Times tables 2, 3, 7 · ★★☆ medium</text>
<g font-size="38">
<text x="150" y="495">Name</text>
<text x="1360" y="495">Date</text>
<path d="M270 500H1300M1460 500H1950" stroke="#2b2633" stroke-width="2"/>
<rect x="150" y="545" width="1800" height="270" rx="24" fill="#fdf7ea" stroke="#e3d3ae" stroke-width="3"/>
<text x="195" y="610" font-weight="bold">Divide the whole floor into rectangular tables.</text>
<text x="195" y="666">Each table holds one number: how many squares it covers.</text>
<text x="195" y="722">Tables can't overlap, or cover a pillar.</text>
<g transform="translate(850 689) scale(0.42)"><rect class="pillar" x="0" y="0" width="100" height="100" fill="#2b2633"/>
<circle cx="50" cy="50" r="32" fill="#77707f" stroke="#d9d5df" stroke-width="5"/>
</g>
<text x="195" y="778">There is only one answer, and you never have to guess.</text>
</g>
<g transform="translate(1330 590)" font-size="32" text-anchor="middle">
<path d="M0 0h156v104h-156zM0 134h312v52h-312z" fill="#fff"/>
<path d="M52 0v104M104 0v104M0 52h156M52 134v52M104 134v52M156 134v52M208 134v52M260 134v52" stroke="#b3aebb" stroke-width="2"/>
<path d="M0 0h156v104h-156zM0 134h312v52h-312z" fill="none" stroke="#2b2633" stroke-width="5"/>
<text x="78" y="37" font-weight="bold">6</text>
<text x="234" y="171" font-weight="bold">6</text>
<text x="180" y="63" text-anchor="start">A 6 could be 2 × 3 …</text>
<text x="336" y="171" text-anchor="start">… or 1 × 6.</text>
</g>
<g class="plan" transform="translate(154 904) scale(1.28)">
<path class="wall" d="M500 0h100M500 0v100M600 0h100M700 0h100M800 0h100M900 0v100M500 100v100M900 100v100M100 200h100M100 200v100M200 200h100M300 200h100M400 200h100M900 200h100M1000 200h100M1100 200h100M1200 200h100M1300 200v100M100 300v100M1300 300v100M100 400v100M1300 400v100M0 500h100M0 500v100M1300 500h100M1400 500v100M0 600v100M1400 600v100M0 700v100M1400 700v100M0 900h100M0 800v100M1300 900h100M1400 800v100M100 900v100M1300 900v100M100 1000v100M1300 1000v100M100 1200h100M100 1100v100M200 1200h100M300 1200h100M400 1200h100M900 1200h100M1000 1200h100M1100 1200h100M1200 1200h100M1300 1100v100M500 1200v100M900 1200v100M500 1400h100M500 1300v100M600 1400h100M700 1400h100M800 1400h100M900 1300v100" fill="none" stroke="#2b2633" stroke-width="36" stroke-linecap="square"/>
<path class="floor" d="M500 0h100v100h-100zM600 0h100v100h-100zM700 0h100v100h-100zM800 0h100v100h-100zM500 100h100v100h-100zM600 100h100v100h-100zM700 100h100v100h-100zM800 100h100v100h-100zM100 200h100v100h-100zM200 200h100v100h-100zM300 200h100v100h-100zM400 200h100v100h-100zM500 200h100v100h-100zM600 200h100v100h-100zM700 200h100v100h-100zM800 200h100v100h-100zM900 200h100v100h-100zM1000 200h100v100h-100zM1100 200h100v100h-100zM1200 200h100v100h-100zM100 300h100v100h-100zM200 300h100v100h-100zM300 300h100v100h-100zM400 300h100v100h-100zM500 300h100v100h-100zM600 300h100v100h-100zM700 300h100v100h-100zM800 300h100v100h-100zM900 300h100v100h-100zM1000 300h100v100h-100zM1100 300h100v100h-100zM1200 300h100v100h-100zM100 400h100v100h-100zM200 400h100v100h-100zM300 400h100v100h-100zM400 400h100v100h-100zM500 400h100v100h-100zM600 400h100v100h-100zM700 400h100v100h-100zM800 400h100v100h-100zM900 400h100v100h-100zM1000 400h100v100h-100zM1100 400h100v100h-100zM1200 400h100v100h-100zM0 500h100v100h-100zM100 500h100v100h-100zM200 500h100v100h-100zM300 500h100v100h-100zM400 500h100v100h-100zM500 500h100v100h-100zM600 500h100v100h-100zM700 500h100v100h-100zM800 500h100v100h-100zM900 500h100v100h-100zM1000 500h100v100h-100zM1100 500h100v100h-100zM1200 500h100v100h-100zM1300 500h100v100h-100zM0 600h100v100h-100zM100 600h100v100h-100zM200 600h100v100h-100zM300 600h100v100h-100zM400 600h100v100h-100zM500 600h100v100h-100zM600 600h100v100h-100zM700 600h100v100h-100zM800 600h100v100h-100zM900 600h100v100h-100zM1000 600h100v100h-100zM1100 600h100v100h-100zM1200 600h100v100h-100zM1300 600h100v100h-100zM0 700h100v100h-100zM100 700h100v100h-100zM200 700h100v100h-100zM300 700h100v100h-100zM500 700h100v100h-100zM600 700h100v100h-100zM700 700h100v100h-100zM800 700h100v100h-100zM1000 700h100v100h-100zM1100 700h100v100h-100zM1200 700h100v100h-100zM1300 700h100v100h-100zM0 800h100v100h-100zM100 800h100v100h-100zM200 800h100v100h-100zM300 800h100v100h-100zM400 800h100v100h-100zM500 800h100v100h-100zM600 800h100v100h-100zM700 800h100v100h-100zM800 800h100v100h-100zM900 800h100v100h-100zM1000 800h100v100h-100zM1100 800h100v100h-100zM1200 800h100v100h-100zM1300 800h100v100h-100zM100 900h100v100h-100zM200 900h100v100h-100zM300 900h100v100h-100zM400 900h100v100h-100zM500 900h100v100h-100zM600 900h100v100h-100zM700 900h100v100h-100zM800 900h100v100h-100zM900 900h100v100h-100zM1000 900h100v100h-100zM1100 900h100v100h-100zM1200 900h100v100h-100zM100 1000h100v100h-100zM200 1000h100v100h-100zM300 1000h100v100h-100zM400 1000h100v100h-100zM500 1000h100v100h-100zM600 1000h100v100h-100zM700 1000h100v100h-100zM800 1000h100v100h-100zM900 1000h100v100h-100zM1000 1000h100v100h-100zM1100 1000h100v100h-100zM1200 1000h100v100h-100zM100 1100h100v100h-100zM200 1100h100v100h-100zM300 1100h100v100h-100zM400 1100h100v100h-100zM500 1100h100v100h-100zM600 1100h100v100h-100zM700 1100h100v100h-100zM800 1100h100v100h-100zM900 1100h100v100h-100zM1000 1100h100v100h-100zM1100 1100h100v100h-100zM1200 1100h100v100h-100zM500 1200h100v100h-100zM600 1200h100v100h-100zM700 1200h100v100h-100zM800 1200h100v100h-100zM500 1300h100v100h-100zM600 1300h100v100h-100zM700 1300h100v100h-100zM800 1300h100v100h-100z" fill="#fff" stroke="#b3aebb" stroke-width="2.5"/>
<rect class="pillar" x="400" y="700" width="100" height="100" fill="#2b2633"/>
<circle cx="450" cy="750" r="32" fill="#77707f" stroke="#d9d5df" stroke-width="5"/>
<rect class="pillar" x="900" y="700" width="100" height="100" fill="#2b2633"/>
<circle cx="950" cy="750" r="32" fill="#77707f" stroke="#d9d5df" stroke-width="5"/>
<text class="number" x="750" y="70" font-size="56" font-weight="bold" text-anchor="middle">8</text>
<text class="number" x="250" y="270" font-size="56" font-weight="bold" text-anchor="middle">9</text>
<text class="number" x="950" y="270" font-size="56" font-weight="bold" text-anchor="middle">2</text>
<text class="number" x="850" y="370" font-size="56" font-weight="bold" text-anchor="middle">10</text>
<text class="number" x="950" y="370" font-size="56" font-weight="bold" text-anchor="middle">3</text>
<text class="number" x="1150" y="370" font-size="56" font-weight="bold" text-anchor="middle">6</text>
<text class="number" x="550" y="470" font-size="56" font-weight="bold" text-anchor="middle">9</text>
<text class="number" x="1050" y="470" font-size="56" font-weight="bold" text-anchor="middle">2</text>
<text class="number" x="850" y="570" font-size="56" font-weight="bold" text-anchor="middle">4</text>
<text class="number" x="850" y="670" font-size="56" font-weight="bold" text-anchor="middle">3</text>
<text class="number" x="1250" y="670" font-size="56" font-weight="bold" text-anchor="middle">8</text>
<text class="number" x="350" y="770" font-size="56" font-weight="bold" text-anchor="middle">12</text>
<text class="number" x="650" y="770" font-size="56" font-weight="bold" text-anchor="middle">2</text>
<text class="number" x="750" y="770" font-size="56" font-weight="bold" text-anchor="middle">2</text>
<text class="number" x="1050" y="770" font-size="56" font-weight="bold" text-anchor="middle">4</text>
<text class="number" x="1250" y="770" font-size="56" font-weight="bold" text-anchor="middle">4</text>
<text class="number" x="50" y="870" font-size="56" font-weight="bold" text-anchor="middle">2</text>
<text class="number" x="450" y="870" font-size="56" font-weight="bold" text-anchor="middle">7</text>
<text class="number" x="950" y="870" font-size="56" font-weight="bold" text-anchor="middle">3</text>
<text class="number" x="1050" y="970" font-size="56" font-weight="bold" text-anchor="middle">2</text>
<text class="number" x="250" y="1070" font-size="56" font-weight="bold" text-anchor="middle">9</text>
<text class="number" x="550" y="1070" font-size="56" font-weight="bold" text-anchor="middle">10</text>
<text class="number" x="1250" y="1070" font-size="56" font-weight="bold" text-anchor="middle">6</text>
<text class="number" x="850" y="1170" font-size="56" font-weight="bold" text-anchor="middle">7</text>
<text class="number" x="550" y="1270" font-size="56" font-weight="bold" text-anchor="middle">8</text>

</g>
<text x="1050" y="2850" font-size="26" fill="#77707f" text-anchor="middle">Hall 4 · worksheet</text>
</svg>
