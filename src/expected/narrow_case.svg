<svg class="structogram-page" xmlns="http://www.w3.org/2000/svg" width="595.28pt" height="841.89pt" viewBox="0 0 595.28 841.89">
<rect width="595.28" height="841.89" fill="#fff"/>
<g shape-rendering="crispEdges">
<rect x="42" y="42" width="510" height="30" fill="#fff6d9"/>
<rect x="42" y="72" width="240" height="15" fill="#fff6d9"/>
<rect x="282" y="72" width="30" height="15" fill="#fff6d9"/>
<rect x="312" y="72" width="240" height="15" fill="#fff6d9"/>
</g>
<g fill="none" stroke="#000" stroke-width="0.75" stroke-linecap="round">
<path d="M42 42L42 72M552 42L552 72M42 42L552 42M42 42L312 72M552 42L312 72M282 68.67L282 72M42 72L42 87M282 72L282 87M42 87L42 102M282 87L282 102M42 87L282 87M282 72L282 87M312 72L312 87M282 87L282 102M312 87L312 102M282 87L312 87M312 72L312 87M552 72L552 87M312 87L312 102M552 87L552 102M312 87L552 87M42 102L552 102"/>
<path d="" stroke-dasharray="3 4"/>
</g>
<g fill="none" stroke="#777" stroke-width="0.6">
<circle cx="297" cy="94.5" r="3"/><path d="M293.4 98.55L300.6 90.45"/>
</g>
<g font-family="'DejaVu Sans Mono', Menlo, 'Liberation Mono', 'Courier New', monospace">
<text x="285.52" y="52.65" font-size="10" font-weight="normal" direction="ltr" textLength="36" lengthAdjust="spacingAndGlyphs" xml:space="preserve">errors</text>
<text x="45" y="82.65" font-size="10" font-weight="normal" direction="ltr" textLength="6" lengthAdjust="spacingAndGlyphs" xml:space="preserve">1</text>
<text x="45" y="97.65" font-size="10" font-weight="normal" direction="ltr" textLength="102" lengthAdjust="spacingAndGlyphs" xml:space="preserve">print &quot;one error&quot;</text>
<text x="285" y="82.65" font-size="10" font-weight="normal" direction="ltr" textLength="6" lengthAdjust="spacingAndGlyphs" xml:space="preserve">0</text>
<text x="315" y="82.65" font-size="10" font-weight="normal" direction="ltr" textLength="54" lengthAdjust="spacingAndGlyphs" xml:space="preserve">otherwise</text>
<text x="315" y="97.65" font-size="10" font-weight="normal" direction="ltr" textLength="114" lengthAdjust="spacingAndGlyphs" xml:space="preserve">print &quot;many errors&quot;</text>
</g>
</svg>
