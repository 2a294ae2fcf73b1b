<svg xmlns="http://www.w3.org/2000/svg" viewBox="0 0 900 560" width="1800" height="1120" font-family="Helvetica, Arial, sans-serif" font-size="14" fill="#16283f">
  <defs>
    <marker id="arrow" viewBox="0 0 12 6" refX="12" refY="3" markerWidth="13" markerHeight="7" orient="auto-start-reverse"><path d="M0 0.6L12 3L0 5.4z"/></marker>
    <g id="position" fill="none" stroke="#16283f"><circle r="5"/><path d="M-8 0H8M0 -8V8"/></g>
  </defs>
  <rect width="900" height="560" fill="#fff"/>
  <rect x="14" y="14" width="872" height="532" fill="none" stroke="#16283f" stroke-width="1.5"/>

  <!-- The top, front and side views. -->
  <g fill="#eaf0f7" stroke="#16283f" stroke-width="2" stroke-linejoin="round">
    <path d="M90 80H450V230a30 30 0 0 1 -30 30H120a30 30 0 0 1 -30 -30z"/>
    <path d="M90 98H450M210 80V98M330 80V98"/>
    <path d="M90 460V420L210 310H330L450 420V460z"/>
    <path d="M90 442H450"/>
    <path d="M610 460V442H772V310H790V460z"/>
  </g>
  <g fill="#fff" stroke="#16283f" stroke-width="2">
    <circle cx="150" cy="150" r="10"/>
    <circle cx="270" cy="150" r="10"/>
    <circle cx="390" cy="150" r="10"/>
    <circle cx="150" cy="215" r="10"/>
    <circle cx="270" cy="215" r="10"/>
    <circle cx="390" cy="215" r="10"/>
    <circle cx="270" cy="370" r="33"/>
  </g>
  <g fill="none" stroke="#16283f" stroke-width="0.7">
    <path stroke-dasharray="16 3 3 3" d="M128 150H412M128 215H412M150 128V237M270 128V237M390 128V237M222 370H318M270 322V418M760 370H802"/>
    <path stroke-dasharray="4 2" d="M772 337H790M772 403H790M645 442V460M665 442V460M710 442V460M730 442V460"/>
  </g>

  <!-- Dimension lines, leaders and frames. -->
  <g fill="none" stroke="#16283f" stroke-width="0.9">
    <path d="M90 75V48M450 75V48M605 442H572M605 460H572M580 442V460"/>
    <g marker-start="url(#arrow)">
      <path d="M90 56H450" marker-end="url(#arrow)"/>
      <path d="M688 442A84 84 0 0 1 772 358" marker-end="url(#arrow)"/>
      <path d="M399 145L478 112H496"/>
      <path d="M441 251L466 272H496"/>
      <path d="M300 356L386 318H400"/>
      <path d="M580 442V412H570"/>
      <path d="M580 460V478"/>
    </g>
    <path d="M502 126h164v22h-164zM528 126v22M600 126v22M622 126v22M644 126v22"/>
    <circle cx="584" cy="137" r="8"/>
    <path d="M406 332h142v22h-142zM432 332v22M482 332v22M504 332v22M526 332v22"/>
    <path d="M262 474L270 460L288 491H298M262 474H278"/>
    <path d="M130 460V480M119 480h22v22h-22zM90 182H68M46 171h22v22h-22zM790 424H812M812 413h22v22h-22z"/>
    <path d="M666 14V64H886M666 39H886M816 39V64"/>
  </g>
  <path d="M124 460h12l-6 9zM90 176v12l-9 -6zM790 418v12l9 -6z"/>
  <use href="#position" x="515" y="137"/>
  <use href="#position" x="419" y="343"/>

  <text x="238" y="49">120 ±0.2</text>
  <text x="502" y="117">6X Ø6.6 +0.2/−0</text>
  <text x="536" y="142">Ø0.2</text>
  <text x="579.5" y="141" font-size="11">M</text>
  <text x="606 628 650" y="142">ABC</text>
  <text x="502" y="277">2X R10 ±0.5</text>
  <text x="406" y="323">Ø22 +0.05/−0</text>
  <text x="441" y="348">Ø0.1</text>
  <text x="488 510 532" y="348">ABC</text>
  <text x="526" y="417">6 ±0.1</text>
  <text x="646" y="372">90° ±0.5°</text>
  <text x="302" y="496">Ra 1.6 MAX</text>
  <text x="125" y="496">A</text>
  <text x="818" y="429">B</text>
  <text x="52" y="187">C</text>
  <g font-size="12">
    <text x="690" y="196" font-weight="bold">NOTES</text>
    <text x="690" y="216">REMOVE ALL BURRS</text>
    <text x="690" y="231">AND SHARP EDGES.</text>
    <text x="690" y="254">DIMENSIONS ARE IN MM.</text>
    <text x="676" y="31" font-weight="bold">FAN CASE SENSOR BRACKET</text>
    <text x="676" y="56">DWG FB-4471</text>
    <text x="826" y="56">REV C</text>
  </g>
</svg>
