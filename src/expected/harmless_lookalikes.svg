<svg class="structogram-page" xmlns="http://www.w3.org/2000/svg" width="595.28pt" height="841.89pt" viewBox="0 0 595.28 841.89">
<rect width="595.28" height="841.89" fill="#fff"/>
<g shape-rendering="crispEdges">
<rect x="42" y="42" width="510" height="30" fill="#fff6d9"/>
<rect x="42" y="87" width="510" height="30" fill="#fff6d9"/>
<rect x="42" y="147" width="510" height="15" fill="#e3effb"/>
<rect x="42" y="162" width="12" height="15" fill="#e3effb"/>
<rect x="42" y="177" width="510" height="15" fill="#e3effb"/>
<rect x="42" y="192" width="12" height="15" fill="#e3effb"/>
<rect x="42" y="207" width="510" height="30" fill="#fff6d9"/>
<rect x="42" y="237" width="276" height="15" fill="#e3effb"/>
<rect x="42" y="252" width="12" height="15" fill="#e3effb"/>
<rect x="42" y="282" width="510" height="15" fill="#e3effb"/>
<rect x="42" y="297" width="12" height="15" fill="#e3effb"/>
</g>
<g fill="none" stroke="#000" stroke-width="0.75" stroke-linecap="round">
<path d="M42 42L42 72M552 42L552 72M42 42L552 42M42 42L294 72M552 42L294 72M42 72L42 87M294 72L294 87M42 72L294 72M294 72L294 87M552 72L552 87M294 72L552 72M42 87L42 117M552 87L552 117M42 87L552 87M42 87L294 117M552 87L294 117M42 117L42 132M294 117L294 132M42 117L294 117M294 117L294 132M552 117L552 132M294 117L552 117M42 132L42 147M552 132L552 147M42 132L552 132M42 147L42 162M552 147L552 162M42 147L552 147M42 162L42 177M54 162L54 177M54 162L54 177M552 162L552 177M54 162L552 162M42 177L42 192M552 177L552 192M42 177L552 177M42 192L42 207M54 192L54 207M54 192L54 207M552 192L552 207M54 192L552 192M42 207L42 237M552 207L552 237M42 207L552 207M42 207L318 237M552 207L318 237M42 237L42 252M318 237L318 252M42 237L318 237M42 252L42 267M54 252L54 267M54 252L54 267M318 252L318 267M54 252L318 252M318 237L318 267M552 237L552 267M318 237L552 237M42 267L42 282M552 267L552 282M42 267L552 267M42 282L42 297M552 282L552 297M42 282L552 282M42 297L42 312M54 297L54 312M54 297L54 312M552 297L552 312M54 297L552 297M42 312L552 312M42 342L42 357M552 342L552 357M42 342L552 342M42 357L552 357"/>
<path d="" stroke-dasharray="3 4"/>
</g>
<g fill="none" stroke="#777" stroke-width="0.6">
<circle cx="423" cy="79.5" r="3"/><path d="M419.4 83.55L426.6 75.45"/>
<circle cx="423" cy="124.5" r="3"/><path d="M419.4 128.55L426.6 120.45"/>
<circle cx="435" cy="252" r="3"/><path d="M431.4 256.05L438.6 247.95"/>
</g>
<g font-family="'DejaVu Sans Mono', Menlo, 'Liberation Mono', 'Courier New', monospace">
<text x="271.69" y="52.65" font-size="10" font-weight="normal" direction="ltr" textLength="48" lengthAdjust="spacingAndGlyphs" xml:space="preserve">it boils</text>
<text x="45" y="69" font-size="8.5" font-weight="normal" direction="ltr" textLength="15.3" lengthAdjust="spacingAndGlyphs" xml:space="preserve">yes</text>
<text x="538.8" y="69" font-size="8.5" font-weight="normal" direction="ltr" textLength="10.2" lengthAdjust="spacingAndGlyphs" xml:space="preserve">no</text>
<text x="45" y="82.65" font-size="10" font-weight="normal" direction="ltr" textLength="54" lengthAdjust="spacingAndGlyphs" xml:space="preserve">then stir</text>
<text x="262.69" y="97.65" font-size="10" font-weight="normal" direction="ltr" textLength="66" lengthAdjust="spacingAndGlyphs" xml:space="preserve">it is thick</text>
<text x="45" y="114" font-size="8.5" font-weight="normal" direction="ltr" textLength="15.3" lengthAdjust="spacingAndGlyphs" xml:space="preserve">yes</text>
<text x="538.8" y="114" font-size="8.5" font-weight="normal" direction="ltr" textLength="10.2" lengthAdjust="spacingAndGlyphs" xml:space="preserve">no</text>
<text x="45" y="127.65" font-size="10" font-weight="normal" direction="ltr" textLength="78" lengthAdjust="spacingAndGlyphs" xml:space="preserve">then add milk</text>
<text x="45" y="142.65" font-size="10" font-weight="normal" direction="ltr" textLength="144" lengthAdjust="spacingAndGlyphs" xml:space="preserve">elsewhere, lay the table</text>
<text x="45" y="157.65" font-size="10" font-weight="normal" direction="ltr" textLength="36" lengthAdjust="spacingAndGlyphs" xml:space="preserve">repeat</text>
<text x="57" y="172.65" font-size="10" font-weight="normal" direction="ltr" textLength="48" lengthAdjust="spacingAndGlyphs" xml:space="preserve">taste it</text>
<text x="45" y="187.65" font-size="10" font-weight="normal" direction="ltr" textLength="84" lengthAdjust="spacingAndGlyphs" xml:space="preserve">repeat forever</text>
<text x="57" y="202.65" font-size="10" font-weight="normal" direction="ltr" textLength="24" lengthAdjust="spacingAndGlyphs" xml:space="preserve">wait</text>
<text x="288.13" y="217.65" font-size="10" font-weight="normal" direction="ltr" textLength="36" lengthAdjust="spacingAndGlyphs" xml:space="preserve">hungry</text>
<text x="45" y="234" font-size="8.5" font-weight="normal" direction="ltr" textLength="15.3" lengthAdjust="spacingAndGlyphs" xml:space="preserve">yes</text>
<text x="538.8" y="234" font-size="8.5" font-weight="normal" direction="ltr" textLength="10.2" lengthAdjust="spacingAndGlyphs" xml:space="preserve">no</text>
<text x="45" y="247.65" font-size="10" font-weight="normal" direction="ltr" textLength="12" lengthAdjust="spacingAndGlyphs" xml:space="preserve">do</text>
<text x="57" y="262.65" font-size="10" font-weight="normal" direction="ltr" textLength="18" lengthAdjust="spacingAndGlyphs" xml:space="preserve">eat</text>
<text x="45" y="277.65" font-size="10" font-weight="normal" direction="ltr" textLength="42" lengthAdjust="spacingAndGlyphs" xml:space="preserve">wash up</text>
<text x="45" y="292.65" font-size="10" font-weight="normal" direction="ltr" textLength="36" lengthAdjust="spacingAndGlyphs" xml:space="preserve">repeat</text>
<text x="57" y="307.65" font-size="10" font-weight="normal" direction="ltr" textLength="24" lengthAdjust="spacingAndGlyphs" xml:space="preserve">rest</text>
<text x="45" y="337.65" font-size="10" font-weight="bold" direction="ltr" textLength="84" lengthAdjust="spacingAndGlyphs" xml:space="preserve">procedure Tidy</text>
<text x="45" y="352.65" font-size="10" font-weight="normal" direction="ltr" textLength="30" lengthAdjust="spacingAndGlyphs" xml:space="preserve">sweep</text>
</g>
</svg>
