<svg class="structogram-page" xmlns="http://www.w3.org/2000/svg" width="595.28pt" height="841.89pt" viewBox="0 0 595.28 841.89">
<rect width="595.28" height="841.89" fill="#fff"/>
<g shape-rendering="crispEdges">
<rect x="42" y="42" width="510" height="15" fill="#e3effb"/>
<rect x="42" y="57" width="12" height="90" fill="#e3effb"/>
<rect x="54" y="72" width="498" height="30" fill="#fff6d9"/>
<rect x="294" y="102" width="258" height="30" fill="#fff6d9"/>
</g>
<g fill="none" stroke="#000" stroke-width="0.75" stroke-linecap="round">
<path d="M42 42L42 57M552 42L552 57M42 42L552 42M42 57L42 147M54 57L54 147M54 57L54 72M552 57L552 72M54 57L552 57M54 72L54 102M552 72L552 102M54 72L552 72M54 72L294 102M552 72L294 102M54 102L54 147M294 102L294 147M54 102L294 102M294 102L294 132M552 102L552 132M294 102L552 102M294 102L522 132M552 102L522 132M294 132L294 147M522 132L522 147M294 132L522 132M522 132L522 147M552 132L552 147M522 132L552 132M42 147L552 147"/>
<path d="" stroke-dasharray="3 4"/>
</g>
<g fill="none" stroke="#777" stroke-width="0.6">
<circle cx="537" cy="139.5" r="3"/><path d="M533.4 143.55L540.6 135.45"/>
</g>
<g font-family="'DejaVu Sans Mono', Menlo, 'Liberation Mono', 'Courier New', monospace">
<text x="45" y="52.65" font-size="10" font-weight="normal" direction="ltr" textLength="126" lengthAdjust="spacingAndGlyphs" xml:space="preserve">while guess &lt;&gt; secret</text>
<text x="57" y="67.65" font-size="10" font-weight="normal" direction="ltr" textLength="60" lengthAdjust="spacingAndGlyphs" xml:space="preserve">read guess</text>
<text x="257.08" y="82.65" font-size="10" font-weight="normal" direction="ltr" textLength="84" lengthAdjust="spacingAndGlyphs" xml:space="preserve">guess &lt; secret</text>
<text x="57" y="99" font-size="8.5" font-weight="normal" direction="ltr" textLength="15.3" lengthAdjust="spacingAndGlyphs" xml:space="preserve">yes</text>
<text x="538.8" y="99" font-size="8.5" font-weight="normal" direction="ltr" textLength="10.2" lengthAdjust="spacingAndGlyphs" xml:space="preserve">no</text>
<text x="57" y="112.65" font-size="10" font-weight="normal" direction="ltr" textLength="234" lengthAdjust="spacingAndGlyphs" xml:space="preserve">print &quot;Too low, so try a larger number&quot;</text>
<text x="424.07" y="112.65" font-size="10" font-weight="normal" direction="ltr" textLength="84" lengthAdjust="spacingAndGlyphs" xml:space="preserve">guess &gt; secret</text>
<text x="297" y="129" font-size="8.5" font-weight="normal" direction="ltr" textLength="15.3" lengthAdjust="spacingAndGlyphs" xml:space="preserve">yes</text>
<text x="538.8" y="129" font-size="8.5" font-weight="normal" direction="ltr" textLength="10.2" lengthAdjust="spacingAndGlyphs" xml:space="preserve">no</text>
<text x="297" y="142.65" font-size="10" font-weight="normal" direction="ltr" textLength="222" lengthAdjust="spacingAndGlyphs" xml:space="preserve">print &quot;Too high, so try a lower one!&quot;</text>
</g>
</svg>
