<svg class="structogram-page" xmlns="http://www.w3.org/2000/svg" width="595.28pt" height="841.89pt" viewBox="0 0 595.28 841.89">
<rect width="595.28" height="841.89" fill="#fff"/>
<g shape-rendering="crispEdges">
<rect x="42" y="42" width="510" height="30" fill="#fff6d9"/>
<rect x="42" y="72" width="252" height="15" fill="#fff6d9"/>
<rect x="294" y="72" width="258" height="15" fill="#fff6d9"/>
</g>
<g fill="none" stroke="#000" stroke-width="0.75" stroke-linecap="round">
<path d="M42 42L42 72M552 42L552 72M42 42L552 42M42 42L294 72M552 42L294 72M42 72L42 87M294 72L294 87M42 87L42 102M294 87L294 102M42 87L294 87M294 72L294 87M552 72L552 87M294 87L294 102M552 87L552 102M294 87L552 87M42 102L552 102"/>
<path d="" stroke-dasharray="3 4"/>
</g>
<g fill="none" stroke="#777" stroke-width="0.6">
</g>
<g font-family="'DejaVu Sans Mono', Menlo, 'Liberation Mono', 'Courier New', monospace">
<text x="277.69" y="52.65" font-size="10" font-weight="normal" direction="ltr" textLength="36" lengthAdjust="spacingAndGlyphs" xml:space="preserve">answer</text>
<text x="45" y="82.65" font-size="10" font-weight="normal" direction="ltr" textLength="66" lengthAdjust="spacingAndGlyphs" xml:space="preserve">&quot;otherwise&quot;</text>
<text x="45" y="97.65" font-size="10" font-weight="normal" direction="ltr" textLength="54" lengthAdjust="spacingAndGlyphs" xml:space="preserve">ask again</text>
<text x="297" y="82.65" font-size="10" font-weight="normal" direction="ltr" textLength="54" lengthAdjust="spacingAndGlyphs" xml:space="preserve">otherwise</text>
<text x="297" y="97.65" font-size="10" font-weight="normal" direction="ltr" textLength="24" lengthAdjust="spacingAndGlyphs" xml:space="preserve">stop</text>
</g>
</svg>
