<svg class="structogram-page" xmlns="http://www.w3.org/2000/svg" width="595.28pt" height="841.89pt" viewBox="0 0 595.28 841.89">
<rect width="595.28" height="841.89" fill="#fff"/>
<g shape-rendering="crispEdges">
<rect x="42" y="42" width="510" height="15" fill="#e3effb"/>
<rect x="42" y="57" width="12" height="45" fill="#e3effb"/>
<rect x="54" y="57" width="498" height="30" fill="#fff6d9"/>
</g>
<g fill="none" stroke="#000" stroke-width="0.75" stroke-linecap="round">
<path d="M42 42L42 57M552 42L552 57M42 42L552 42M42 57L42 102M54 57L54 102M54 57L54 87M552 57L552 87M54 57L552 57M54 57L300 87M552 57L300 87M54 87L54 102M300 87L300 102M54 87L300 87M300 87L300 102M552 87L552 102M300 87L552 87M42 102L552 102"/>
<path d="" stroke-dasharray="3 4"/>
</g>
<g fill="none" stroke="#777" stroke-width="0.6">
</g>
<g font-family="'DejaVu Sans Mono', Menlo, 'Liberation Mono', 'Courier New', monospace">
<text x="45" y="52.65" font-size="10" font-weight="normal" direction="ltr" textLength="72" lengthAdjust="spacingAndGlyphs" xml:space="preserve">finché x &gt; 0</text>
<text x="277.69" y="67.65" font-size="10" font-weight="normal" direction="ltr" textLength="48" lengthAdjust="spacingAndGlyphs" xml:space="preserve">x è pari</text>
<text x="57" y="84" font-size="8.5" font-weight="normal" direction="ltr" textLength="10.2" lengthAdjust="spacingAndGlyphs" xml:space="preserve">sì</text>
<text x="538.8" y="84" font-size="8.5" font-weight="normal" direction="ltr" textLength="10.2" lengthAdjust="spacingAndGlyphs" xml:space="preserve">no</text>
<text x="57" y="97.65" font-size="10" font-weight="normal" direction="ltr" textLength="48" lengthAdjust="spacingAndGlyphs" xml:space="preserve">scrivi x</text>
<text x="303" y="97.65" font-size="10" font-weight="normal" direction="ltr" textLength="36" lengthAdjust="spacingAndGlyphs" xml:space="preserve">end if</text>
</g>
</svg>
