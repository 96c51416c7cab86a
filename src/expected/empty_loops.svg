<svg class="structogram-page" xmlns="http://www.w3.org/2000/svg" width="595.28pt" height="841.89pt" viewBox="0 0 595.28 841.89">
<rect width="595.28" height="841.89" fill="#fff"/>
<g shape-rendering="crispEdges">
<rect x="42" y="42" width="510" height="15" fill="#e3effb"/>
<rect x="42" y="57" width="12" height="15" fill="#e3effb"/>
<rect x="42" y="72" width="510" height="30" fill="#fff6d9"/>
<rect x="276" y="102" width="276" height="15" fill="#e3effb"/>
<rect x="276" y="117" width="12" height="15" fill="#e3effb"/>
</g>
<g fill="none" stroke="#000" stroke-width="0.75" stroke-linecap="round">
<path d="M42 42L42 57M552 42L552 57M42 42L552 42M42 57L42 72M54 57L54 72M54 57L54 72M552 57L552 72M54 57L552 57M42 72L42 102M552 72L552 102M42 72L552 72M42 72L276 102M552 72L276 102M42 102L42 147M276 102L276 147M42 102L276 102M276 102L276 117M552 102L552 117M276 102L552 102M276 117L276 132M288 117L288 132M288 117L288 132M552 117L552 132M288 117L552 117M276 132L276 147M552 132L552 147M276 132L552 132M42 147L552 147"/>
<path d="" stroke-dasharray="3 4"/>
</g>
<g fill="none" stroke="#777" stroke-width="0.6">
<circle cx="303" cy="64.5" r="3"/><path d="M299.4 68.55L306.6 60.45"/>
<circle cx="420" cy="124.5" r="3"/><path d="M416.4 128.55L423.6 120.45"/>
</g>
<g font-family="'DejaVu Sans Mono', Menlo, 'Liberation Mono', 'Courier New', monospace">
<text x="45" y="52.65" font-size="10" font-weight="normal" direction="ltr" textLength="138" lengthAdjust="spacingAndGlyphs" xml:space="preserve">while no key is pressed</text>
<text x="260.87" y="82.65" font-size="10" font-weight="normal" direction="ltr" textLength="54" lengthAdjust="spacingAndGlyphs" xml:space="preserve">key = &quot;q&quot;</text>
<text x="45" y="99" font-size="8.5" font-weight="normal" direction="ltr" textLength="15.3" lengthAdjust="spacingAndGlyphs" xml:space="preserve">yes</text>
<text x="538.8" y="99" font-size="8.5" font-weight="normal" direction="ltr" textLength="10.2" lengthAdjust="spacingAndGlyphs" xml:space="preserve">no</text>
<text x="45" y="112.65" font-size="10" font-weight="normal" direction="ltr" textLength="24" lengthAdjust="spacingAndGlyphs" xml:space="preserve">stop</text>
<text x="279" y="112.65" font-size="10" font-weight="normal" direction="ltr" textLength="60" lengthAdjust="spacingAndGlyphs" xml:space="preserve">while busy</text>
<text x="279" y="142.65" font-size="10" font-weight="normal" direction="ltr" textLength="54" lengthAdjust="spacingAndGlyphs" xml:space="preserve">print key</text>
</g>
</svg>
