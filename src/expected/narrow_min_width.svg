<svg class="structogram-page" xmlns="http://www.w3.org/2000/svg" width="595.28pt" height="841.89pt" viewBox="0 0 595.28 841.89">
<rect width="595.28" height="841.89" fill="#fff"/>
<g shape-rendering="crispEdges">
<rect x="42" y="42" width="510" height="30" fill="#fff6d9"/>
<rect x="42" y="72" width="480" height="30" fill="#fff6d9"/>
</g>
<g fill="none" stroke="#000" stroke-width="0.75" stroke-linecap="round">
<path d="M42 42L42 72M552 42L552 72M42 42L552 42M42 42L522 72M552 42L522 72M42 72L42 102M522 72L522 102M42 72L522 72M42 72L282 102M522 72L282 102M42 102L42 132M282 102L282 132M42 102L282 102M282 102L282 132M522 102L522 132M282 102L522 102M522 72L522 132M552 72L552 132M522 72L552 72M42 132L552 132"/>
<path d="" stroke-dasharray="3 4"/>
</g>
<g fill="none" stroke="#777" stroke-width="0.6">
<circle cx="537" cy="102" r="3"/><path d="M533.4 106.05L540.6 97.95"/>
</g>
<g font-family="'DejaVu Sans Mono', Menlo, 'Liberation Mono', 'Courier New', monospace">
<text x="358.88" y="52.65" font-size="10" font-weight="normal" direction="ltr" textLength="72" lengthAdjust="spacingAndGlyphs" xml:space="preserve">sat the exam</text>
<text x="45" y="69" font-size="8.5" font-weight="normal" direction="ltr" textLength="15.3" lengthAdjust="spacingAndGlyphs" xml:space="preserve">yes</text>
<text x="538.8" y="69" font-size="8.5" font-weight="normal" direction="ltr" textLength="10.2" lengthAdjust="spacingAndGlyphs" xml:space="preserve">no</text>
<text x="252" y="82.65" font-size="10" font-weight="normal" direction="ltr" textLength="60" lengthAdjust="spacingAndGlyphs" xml:space="preserve">mark &gt;= 50</text>
<text x="45" y="99" font-size="8.5" font-weight="normal" direction="ltr" textLength="15.3" lengthAdjust="spacingAndGlyphs" xml:space="preserve">yes</text>
<text x="508.8" y="99" font-size="8.5" font-weight="normal" direction="ltr" textLength="10.2" lengthAdjust="spacingAndGlyphs" xml:space="preserve">no</text>
<text x="45" y="112.65" font-size="10" font-weight="normal" direction="ltr" textLength="228" lengthAdjust="spacingAndGlyphs" xml:space="preserve">print &quot;You have passed, and your award</text>
<text x="45" y="127.65" font-size="10" font-weight="normal" direction="ltr" textLength="180" lengthAdjust="spacingAndGlyphs" xml:space="preserve">will be in the post by Friday&quot;</text>
<text x="285" y="112.65" font-size="10" font-weight="normal" direction="ltr" textLength="30" lengthAdjust="spacingAndGlyphs" xml:space="preserve">resit</text>
</g>
</svg>
