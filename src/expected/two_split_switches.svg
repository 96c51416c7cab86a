<svg class="structogram-page" xmlns="http://www.w3.org/2000/svg" width="595.28pt" height="841.89pt" viewBox="0 0 595.28 841.89">
<rect width="595.28" height="841.89" fill="#fff"/>
<g shape-rendering="crispEdges">
<rect x="42" y="42" width="510" height="30" fill="#fff6d9"/>
<rect x="42" y="72" width="168" height="15" fill="#fff6d9"/>
<rect x="210" y="72" width="168" height="15" fill="#fff6d9"/>
<rect x="378" y="72" width="174" height="30" fill="#e8e8e8"/>
<rect x="42" y="102" width="510" height="30" fill="#fff6d9"/>
<rect x="42" y="132" width="168" height="15" fill="#fff6d9"/>
<rect x="210" y="132" width="168" height="15" fill="#fff6d9"/>
<rect x="378" y="132" width="174" height="30" fill="#e8e8e8"/>
<rect x="42" y="192" width="510" height="30" fill="#fff6d9"/>
<rect x="42" y="222" width="252" height="15" fill="#fff6d9"/>
<rect x="294" y="222" width="258" height="15" fill="#fff6d9"/>
<rect x="42" y="282" width="510" height="30" fill="#fff6d9"/>
<rect x="42" y="312" width="252" height="15" fill="#fff6d9"/>
<rect x="294" y="312" width="258" height="15" fill="#fff6d9"/>
</g>
<g fill="none" stroke="#000" stroke-width="0.75" stroke-linecap="round">
<path d="M42 42L42 72M552 42L552 72M42 42L552 42M42 42L378 72M552 42L378 72M210 57L210 72M42 72L42 87M210 72L210 87M42 87L42 102M210 87L210 102M42 87L210 87M210 72L210 87M378 72L378 87M210 87L210 102M378 87L378 102M210 87L378 87M378 72L378 102M552 72L552 102M378 72L552 72M382.2 72L382.2 102M547.8 72L547.8 102M42 102L42 132M552 102L552 132M42 102L552 102M42 102L378 132M552 102L378 132M210 117L210 132M42 132L42 147M210 132L210 147M42 147L42 162M210 147L210 162M42 147L210 147M210 132L210 147M378 132L378 147M210 147L210 162M378 147L378 162M210 147L378 147M378 132L378 162M552 132L552 162M378 132L552 132M382.2 132L382.2 162M547.8 132L547.8 162M42 162L552 162M42 192L42 222M552 192L552 222M42 192L552 192M42 192L294 222M552 192L294 222M42 222L42 237M294 222L294 237M42 237L42 252M294 237L294 252M42 237L294 237M294 222L294 237M552 222L552 237M294 237L294 252M552 237L552 252M294 237L552 237M42 252L552 252M42 282L42 312M552 282L552 312M42 282L552 282M42 282L294 312M552 282L294 312M42 312L42 327M294 312L294 327M42 327L42 342M294 327L294 342M42 327L294 327M294 312L294 327M552 312L552 327M294 327L294 342M552 327L552 342M294 327L552 327M42 342L552 342"/>
<path d="" stroke-dasharray="3 4"/>
</g>
<g fill="none" stroke="#777" stroke-width="0.6">
<circle cx="423" cy="244.5" r="3"/><path d="M419.4 248.55L426.6 240.45"/>
<circle cx="423" cy="334.5" r="3"/><path d="M419.4 338.55L426.6 330.45"/>
</g>
<g font-family="'DejaVu Sans Mono', Menlo, 'Liberation Mono', 'Courier New', monospace">
<text x="329.24" y="52.65" font-size="10" font-weight="normal" direction="ltr" textLength="6" lengthAdjust="spacingAndGlyphs" xml:space="preserve">a</text>
<text x="45" y="82.65" font-size="10" font-weight="normal" direction="ltr" textLength="6" lengthAdjust="spacingAndGlyphs" xml:space="preserve">1</text>
<text x="45" y="97.65" font-size="10" font-weight="normal" direction="ltr" textLength="48" lengthAdjust="spacingAndGlyphs" xml:space="preserve">print a1</text>
<text x="213" y="82.65" font-size="10" font-weight="normal" direction="ltr" textLength="6" lengthAdjust="spacingAndGlyphs" xml:space="preserve">2</text>
<text x="213" y="97.65" font-size="10" font-weight="normal" direction="ltr" textLength="48" lengthAdjust="spacingAndGlyphs" xml:space="preserve">print a2</text>
<text x="447" y="82.65" font-size="10" font-weight="bold" direction="ltr" textLength="36" lengthAdjust="spacingAndGlyphs" xml:space="preserve">Part A</text>
<text x="329.24" y="112.65" font-size="10" font-weight="normal" direction="ltr" textLength="6" lengthAdjust="spacingAndGlyphs" xml:space="preserve">b</text>
<text x="45" y="142.65" font-size="10" font-weight="normal" direction="ltr" textLength="6" lengthAdjust="spacingAndGlyphs" xml:space="preserve">1</text>
<text x="45" y="157.65" font-size="10" font-weight="normal" direction="ltr" textLength="48" lengthAdjust="spacingAndGlyphs" xml:space="preserve">print b1</text>
<text x="213" y="142.65" font-size="10" font-weight="normal" direction="ltr" textLength="6" lengthAdjust="spacingAndGlyphs" xml:space="preserve">2</text>
<text x="213" y="157.65" font-size="10" font-weight="normal" direction="ltr" textLength="48" lengthAdjust="spacingAndGlyphs" xml:space="preserve">print b2</text>
<text x="447" y="142.65" font-size="10" font-weight="bold" direction="ltr" textLength="36" lengthAdjust="spacingAndGlyphs" xml:space="preserve">Part B</text>
<text x="45" y="187.65" font-size="10" font-weight="bold" direction="ltr" textLength="36" lengthAdjust="spacingAndGlyphs" xml:space="preserve">Part A</text>
<text x="292.69" y="202.65" font-size="10" font-weight="normal" direction="ltr" textLength="6" lengthAdjust="spacingAndGlyphs" xml:space="preserve">…</text>
<text x="45" y="232.65" font-size="10" font-weight="normal" direction="ltr" textLength="6" lengthAdjust="spacingAndGlyphs" xml:space="preserve">3</text>
<text x="45" y="247.65" font-size="10" font-weight="normal" direction="ltr" textLength="48" lengthAdjust="spacingAndGlyphs" xml:space="preserve">print a3</text>
<text x="297" y="232.65" font-size="10" font-weight="normal" direction="ltr" textLength="54" lengthAdjust="spacingAndGlyphs" xml:space="preserve">otherwise</text>
<text x="45" y="277.65" font-size="10" font-weight="bold" direction="ltr" textLength="36" lengthAdjust="spacingAndGlyphs" xml:space="preserve">Part B</text>
<text x="292.69" y="292.65" font-size="10" font-weight="normal" direction="ltr" textLength="6" lengthAdjust="spacingAndGlyphs" xml:space="preserve">…</text>
<text x="45" y="322.65" font-size="10" font-weight="normal" direction="ltr" textLength="6" lengthAdjust="spacingAndGlyphs" xml:space="preserve">3</text>
<text x="45" y="337.65" font-size="10" font-weight="normal" direction="ltr" textLength="48" lengthAdjust="spacingAndGlyphs" xml:space="preserve">print b3</text>
<text x="297" y="322.65" font-size="10" font-weight="normal" direction="ltr" textLength="54" lengthAdjust="spacingAndGlyphs" xml:space="preserve">otherwise</text>
</g>
</svg>
