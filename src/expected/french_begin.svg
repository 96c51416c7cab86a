<svg class="structogram-page" xmlns="http://www.w3.org/2000/svg" width="595.28pt" height="841.89pt" viewBox="0 0 595.28 841.89">
<rect width="595.28" height="841.89" fill="#fff"/>
<g shape-rendering="crispEdges">
<rect x="42" y="87" width="510" height="15" fill="#e3effb"/>
<rect x="42" y="102" width="12" height="90" fill="#e3effb"/>
<rect x="54" y="102" width="498" height="30" fill="#fff6d9"/>
<rect x="222" y="132" width="330" height="30" fill="#fff6d9"/>
</g>
<g fill="none" stroke="#000" stroke-width="0.75" stroke-linecap="round">
<path d="M42 57L42 72M552 57L552 72M42 57L552 57M42 72L42 87M552 72L552 87M42 72L552 72M42 87L42 102M552 87L552 102M42 87L552 87M42 102L42 192M54 102L54 192M54 102L54 132M552 102L552 132M54 102L552 102M54 102L222 132M552 102L222 132M54 132L54 177M222 132L222 177M54 132L222 132M222 132L222 162M552 132L552 162M222 132L552 132M222 132L384 162M552 132L384 162M222 162L222 177M384 162L384 177M222 162L384 162M384 162L384 177M552 162L552 177M384 162L552 162M54 177L54 192M552 177L552 192M54 177L552 177M42 192L552 192M42 207L42 222M552 207L552 222M42 207L552 207M42 222L552 222"/>
<path d="" stroke-dasharray="3 4"/>
</g>
<g fill="none" stroke="#777" stroke-width="0.6">
</g>
<g font-family="'DejaVu Sans Mono', Menlo, 'Liberation Mono', 'Courier New', monospace">
<text x="45" y="52.65" font-size="10" font-weight="bold" direction="ltr" textLength="96" lengthAdjust="spacingAndGlyphs" xml:space="preserve">Algorithme Signe</text>
<text x="45" y="67.65" font-size="10" font-weight="normal" direction="ltr" textLength="120" lengthAdjust="spacingAndGlyphs" xml:space="preserve">Variable n en entier</text>
<text x="45" y="82.65" font-size="10" font-weight="normal" direction="ltr" textLength="36" lengthAdjust="spacingAndGlyphs" xml:space="preserve">Lire n</text>
<text x="45" y="97.65" font-size="10" font-weight="normal" direction="ltr" textLength="84" lengthAdjust="spacingAndGlyphs" xml:space="preserve">TantQue n &lt;&gt; 0</text>
<text x="252.76" y="112.65" font-size="10" font-weight="normal" direction="ltr" textLength="30" lengthAdjust="spacingAndGlyphs" xml:space="preserve">n &gt; 9</text>
<text x="57" y="129" font-size="8.5" font-weight="normal" direction="ltr" textLength="15.3" lengthAdjust="spacingAndGlyphs" xml:space="preserve">oui</text>
<text x="533.7" y="129" font-size="8.5" font-weight="normal" direction="ltr" textLength="15.3" lengthAdjust="spacingAndGlyphs" xml:space="preserve">non</text>
<text x="57" y="142.65" font-size="10" font-weight="normal" direction="ltr" textLength="84" lengthAdjust="spacingAndGlyphs" xml:space="preserve">Ecrire &quot;grand&quot;</text>
<text x="370.69" y="142.65" font-size="10" font-weight="normal" direction="ltr" textLength="30" lengthAdjust="spacingAndGlyphs" xml:space="preserve">n &gt; 0</text>
<text x="225" y="159" font-size="8.5" font-weight="normal" direction="ltr" textLength="15.3" lengthAdjust="spacingAndGlyphs" xml:space="preserve">oui</text>
<text x="533.7" y="159" font-size="8.5" font-weight="normal" direction="ltr" textLength="15.3" lengthAdjust="spacingAndGlyphs" xml:space="preserve">non</text>
<text x="225" y="172.65" font-size="10" font-weight="normal" direction="ltr" textLength="84" lengthAdjust="spacingAndGlyphs" xml:space="preserve">Ecrire &quot;petit&quot;</text>
<text x="387" y="172.65" font-size="10" font-weight="normal" direction="ltr" textLength="96" lengthAdjust="spacingAndGlyphs" xml:space="preserve">Ecrire &quot;négatif&quot;</text>
<text x="57" y="187.65" font-size="10" font-weight="normal" direction="ltr" textLength="36" lengthAdjust="spacingAndGlyphs" xml:space="preserve">Lire n</text>
<text x="45" y="217.65" font-size="10" font-weight="normal" direction="ltr" textLength="108" lengthAdjust="spacingAndGlyphs" xml:space="preserve">Ecrire &quot;au revoir&quot;</text>
</g>
</svg>
