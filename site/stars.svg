<svg xmlns="http://www.w3.org/2000/svg" width="600" height="600" fill="#fff3da">
  <circle cx="245" cy="314" r="0.6" opacity="0.6"/>
  <circle cx="409" cy="494" r="0.8" opacity="0.25"/>
  <circle cx="72" cy="24" r="1.4" opacity="0.6"/>
  <circle cx="300" cy="64" r="0.8" opacity="0.6"/>
  <circle cx="553" cy="372" r="1" opacity="0.25"/>
  <circle cx="112" cy="272" r="0.8" opacity="0.25"/>
  <circle cx="270" cy="282" r="0.8" opacity="0.25"/>
  <circle cx="321" cy="300" r="1" opacity="0.25"/>
  <circle cx="349" cy="401" r="0.8" opacity="0.25"/>
  <circle cx="257" cy="488" r="1" opacity="0.25"/>
  <circle cx="564" cy="311" r="0.6" opacity="0.4"/>
  <circle cx="590" cy="323" r="0.8" opacity="0.4"/>
  <circle cx="437" cy="299" r="1.4" opacity="0.4"/>
  <circle cx="169" cy="242" r="1" opacity="0.4"/>
  <circle cx="48" cy="87" r="0.6" opacity="0.4"/>
  <circle cx="291" cy="535" r="1.4" opacity="0.6"/>
  <circle cx="355" cy="152" r="0.8" opacity="0.25"/>
  <circle cx="426" cy="211" r="1.4" opacity="0.4"/>
  <circle cx="192" cy="368" r="1.4" opacity="0.6"/>
  <circle cx="332" cy="575" r="0.8" opacity="0.4"/>
  <circle cx="107" cy="67" r="0.8" opacity="0.4"/>
  <circle cx="247" cy="129" r="1" opacity="0.25"/>
  <circle cx="301" cy="474" r="0.6" opacity="0.25"/>
  <circle cx="369" cy="88" r="1" opacity="0.6"/>
  <circle cx="338" cy="22" r="1" opacity="0.4"/>
  <circle cx="333" cy="160" r="1.4" opacity="0.6"/>
  <circle cx="83" cy="304" r="0.8" opacity="0.4"/>
  <circle cx="303" cy="143" r="1" opacity="0.4"/>
  <circle cx="166" cy="343" r="0.6" opacity="0.4"/>
  <circle cx="49" cy="469" r="0.8" opacity="0.4"/>
  <circle cx="375" cy="301" r="0.6" opacity="0.4"/>
  <circle cx="216" cy="438" r="0.8" opacity="0.25"/>
</svg>
