<svg class="structogram-page" xmlns="http://www.w3.org/2000/svg" width="841.89pt" height="595.28pt" viewBox="0 0 841.89 595.28">
<rect width="841.89" height="595.28" fill="#fff"/>
<g shape-rendering="crispEdges">
<rect x="42" y="42" width="756" height="108" fill="#fff6d9"/>
</g>
<g fill="none" stroke="#000" stroke-width="0.75" stroke-linecap="round">
<path d="M42 42L42 150M798 42L798 150M42 42L798 42M42 42L517.2 150M798 42L517.2 150M42 150L42 258M517.2 150L517.2 258M42 150L517.2 150M517.2 150L517.2 258M798 150L798 258M517.2 150L798 150M42 258L798 258"/>
<path d="" stroke-dasharray="3 4"/>
</g>
<g fill="none" stroke="#777" stroke-width="0.6">
</g>
<g font-family="'DejaVu Sans Mono', Menlo, 'Liberation Mono', 'Courier New', monospace">
<text x="354.28" y="80.34" font-size="36" font-weight="normal" direction="ltr" textLength="216" lengthAdjust="spacingAndGlyphs" xml:space="preserve">a &lt; b &amp;&amp; c</text>
<text x="52.8" y="139.2" font-size="30.6" font-weight="normal" direction="ltr" textLength="55.08" lengthAdjust="spacingAndGlyphs" xml:space="preserve">yes</text>
<text x="750.48" y="139.2" font-size="30.6" font-weight="normal" direction="ltr" textLength="36.72" lengthAdjust="spacingAndGlyphs" xml:space="preserve">no</text>
<text x="52.8" y="188.34" font-size="36" font-weight="normal" direction="ltr" textLength="453.6" lengthAdjust="spacingAndGlyphs" xml:space="preserve">Donaudampfschifffahrt</text>
<text x="52.8" y="242.34" font-size="36" font-weight="normal" direction="ltr" textLength="453.6" lengthAdjust="spacingAndGlyphs" xml:space="preserve">sgesellschaftskapitän</text>
<text x="528" y="188.34" font-size="36" font-weight="normal" direction="ltr" textLength="259.2" lengthAdjust="spacing" xml:space="preserve">合計を。画面</text>
<text x="528" y="242.34" font-size="36" font-weight="normal" direction="ltr" textLength="216" lengthAdjust="spacing" xml:space="preserve">に表示する</text>
</g>
</svg>
