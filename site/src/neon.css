.neon { fill: none; stroke: var(--gas); stroke-linecap: round; stroke-linejoin: round }
.haze { stroke-width: 34; stroke-opacity: 0.06 }
.halo { stroke-width: 19; stroke-opacity: 0.16 }
.glass { stroke-width: 9 }
.core { stroke: #fff; stroke-width: 3.6; stroke-opacity: 0.92 }

.gas-ice { --gas: var(--ice) }
.gas-pink { --gas: var(--pink) }
.gas-amber { --gas: var(--amber) }
.gas-green { --gas: var(--green) }
.gas-red { --gas: var(--red) }
