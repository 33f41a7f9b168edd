.portrait { display: block; aspect-ratio: 1; overflow: hidden; border-radius: 18%; background: color-mix(in srgb, var(--coat) 24%, var(--card)) }
.portrait > img { display: block; width: 100%; height: 100%; object-fit: cover }
.portrait > .toy { padding: 8% }
.toy { display: block; width: 100%; height: 100% }
.shadow { fill: #00000018 }
.coat { fill: var(--coat); stroke: color-mix(in srgb, var(--coat) 70%, #3b2230); stroke-width: 1.5; stroke-linejoin: round }
.face { fill: #fff6ee }
.cheeks, .eyes, .mouth { fill: none; stroke: #3b2a30; stroke-linecap: round }
.cheeks { stroke: #ffb8c2; stroke-width: 7 }
.eyes { stroke-width: 5 }
.mouth { stroke-width: 1.6 }

.toy-pink { --coat: #ff9ec0 }
.toy-yellow { --coat: #ffd75e }
.toy-mint { --coat: #8fe3c8 }
.toy-blue { --coat: #86bdf7 }
.toy-purple { --coat: #bfa2f2 }
.toy-orange { --coat: #ffa45c }
.toy-green { --coat: #9ccf63 }
.toy-red { --coat: #f2696b }
.toy-cream { --coat: #f3e2c2 }
.toy-brown { --coat: #b5835e }
.toy-gray { --coat: #b5bac4 }
.toy-black { --coat: #55505e }
