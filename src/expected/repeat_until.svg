<svg class="structogram-page" xmlns="http://www.w3.org/2000/svg" width="595.28pt" height="841.89pt" viewBox="0 0 595.28 841.89">
<rect width="595.28" height="841.89" fill="#fff"/>
<g shape-rendering="crispEdges">
<rect x="42" y="42" width="12" height="15" fill="#e3effb"/>
<rect x="42" y="57" width="510" height="15" fill="#e3effb"/>
</g>
<g fill="none" stroke="#000" stroke-width="0.75" stroke-linecap="round">
<path d="M42 42L42 57M54 42L54 57M42 42L54 42M54 42L54 57M552 42L552 57M54 42L552 42M42 57L42 72M552 57L552 72M54 57L552 57M42 72L552 72"/>
<path d="" stroke-dasharray="3 4"/>
</g>
<g fill="none" stroke="#777" stroke-width="0.6">
</g>
<g font-family="'DejaVu Sans Mono', Menlo, 'Liberation Mono', 'Courier New', monospace">
<text x="57" y="52.65" font-size="10" font-weight="normal" direction="ltr" textLength="36" lengthAdjust="spacingAndGlyphs" xml:space="preserve">read n</text>
<text x="45" y="67.65" font-size="10" font-weight="normal" direction="ltr" textLength="66" lengthAdjust="spacingAndGlyphs" xml:space="preserve">until n &gt; 0</text>
</g>
</svg>
