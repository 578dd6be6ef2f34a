.scenery {
  position: absolute;
  inset: 0 0 auto;
  z-index: -1;
  height: 100%;
  overflow: hidden;
  background: linear-gradient(#07061a 10%, #171040 55%, #47195c 82%, #b2425f 97%);
}

.scenery.dimmed { opacity: 0.22 }

svg { position: absolute; width: 100% }
.stars { top: 0; height: 9rem; fill: #e9e4ff; mask-image: linear-gradient(#000a, transparent) }
.land { bottom: 0; height: max(150px, 16.25vw) }
.far { fill: #22103a }
.near { fill: var(--night) }
.cactus { fill: none; stroke: var(--night); stroke-width: 11; stroke-linecap: round }
.eaves { stroke: var(--pink); stroke-width: 2; opacity: 0.8 }
.door, .window { fill: #1c1535 }
.window.awake { fill: #f5b95f; opacity: 0.8 }
