<svg class="structogram-page" xmlns="http://www.w3.org/2000/svg" width="595.28pt" height="841.89pt" viewBox="0 0 595.28 841.89">
<rect width="595.28" height="841.89" fill="#fff"/>
<g shape-rendering="crispEdges">
<rect x="42" y="42" width="510" height="30" fill="#fff6d9"/>
</g>
<g fill="none" stroke="#000" stroke-width="0.75" stroke-linecap="round">
<path d="M42 42L42 72M552 42L552 72M42 42L552 42M42 42L72 72M552 42L72 72M42 72L42 87M72 72L72 87M42 72L72 72M72 72L72 87M552 72L552 87M72 72L552 72M42 87L552 87"/>
<path d="" stroke-dasharray="3 4"/>
</g>
<g fill="none" stroke="#777" stroke-width="0.6">
<circle cx="57" cy="79.5" r="3"/><path d="M53.4 83.55L60.6 75.45"/>
</g>
<g font-family="'DejaVu Sans Mono', Menlo, 'Liberation Mono', 'Courier New', monospace">
<text x="169.13" y="52.65" font-size="10" font-weight="normal" direction="ltr" textLength="60" lengthAdjust="spacingAndGlyphs" xml:space="preserve">Liste leer</text>
<text x="45" y="69" font-size="8.5" font-weight="normal" direction="ltr" textLength="10.2" lengthAdjust="spacingAndGlyphs" xml:space="preserve">ja</text>
<text x="528.6" y="69" font-size="8.5" font-weight="normal" direction="ltr" textLength="20.4" lengthAdjust="spacingAndGlyphs" xml:space="preserve">nein</text>
<text x="75" y="82.65" font-size="10" font-weight="normal" direction="ltr" textLength="150" lengthAdjust="spacingAndGlyphs" xml:space="preserve">gib das erste Element aus</text>
</g>
</svg>
