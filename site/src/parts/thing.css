.thing { flex: none; --seam: #ffffff70; }

.outline {
  fill: var(--fill);
  fill-rule: evenodd;
  stroke: light-dark(#00000070, #ffffffc0);
  stroke-linejoin: round;
}

.seams { fill: none; stroke: var(--seam); stroke-width: 1.4; stroke-linecap: round; }

.black { --fill: #22242a; }
.grey { --fill: #959aa1; }
.white { --fill: #fbfaf6; --seam: #00000070; }
.brown { --fill: #80532f; }
.blue { --fill: #2f62b5; }
.green { --fill: #3d8a4e; }
.yellow { --fill: #f2c531; --seam: #00000050; }
.orange { --fill: #ea7d23; }
.red { --fill: #c9362f; }
.pink { --fill: #ee8db5; }
.purple { --fill: #7d4bb0; }
.mixed { --fill: #25a3a3; --seam: #ffd84d; }

.what { display: inline-flex; gap: 0.5rem; align-items: center; vertical-align: middle; }
