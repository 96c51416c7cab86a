<svg class="structogram-page" xmlns="http://www.w3.org/2000/svg" width="595.28pt" height="841.89pt" viewBox="0 0 595.28 841.89">
<rect width="595.28" height="841.89" fill="#fff"/>
<g shape-rendering="crispEdges">
<rect x="42" y="42" width="510" height="15" fill="#e3effb"/>
<rect x="42" y="57" width="12" height="75" fill="#e3effb"/>
<rect x="54" y="57" width="498" height="30" fill="#fff6d9"/>
<rect x="222" y="87" width="330" height="30" fill="#fff6d9"/>
<rect x="42" y="132" width="510" height="15" fill="#e3effb"/>
<rect x="42" y="147" width="12" height="15" fill="#e3effb"/>
</g>
<g fill="none" stroke="#000" stroke-width="0.75" stroke-linecap="round">
<path d="M42 42L42 57M552 42L552 57M42 42L552 42M42 57L42 132M54 57L54 132M54 57L54 87M552 57L552 87M54 57L552 57M54 57L222 87M552 57L222 87M54 87L54 132M222 87L222 132M54 87L222 87M222 87L222 117M552 87L552 117M222 87L552 87M222 87L384 117M552 87L384 117M222 117L222 132M384 117L384 132M222 117L384 117M384 117L384 132M552 117L552 132M384 117L552 117M42 132L42 147M552 132L552 147M42 132L552 132M42 147L42 162M54 147L54 162M54 147L54 162M552 147L552 162M54 147L552 147M42 162L42 177M552 162L552 177M42 162L552 162M42 177L552 177"/>
<path d="" stroke-dasharray="3 4"/>
</g>
<g fill="none" stroke="#777" stroke-width="0.6">
<circle cx="468" cy="124.5" r="3"/><path d="M464.4 128.55L471.6 120.45"/>
</g>
<g font-family="'DejaVu Sans Mono', Menlo, 'Liberation Mono', 'Courier New', monospace">
<text x="45" y="52.65" font-size="10" font-weight="normal" direction="ltr" textLength="78" lengthAdjust="spacingAndGlyphs" xml:space="preserve">FOR i=1 TO 10</text>
<text x="228.77" y="67.65" font-size="10" font-weight="normal" direction="ltr" textLength="78" lengthAdjust="spacingAndGlyphs" xml:space="preserve">mark[i] &gt;= 50</text>
<text x="57" y="84" font-size="8.5" font-weight="normal" direction="ltr" textLength="15.3" lengthAdjust="spacingAndGlyphs" xml:space="preserve">yes</text>
<text x="538.8" y="84" font-size="8.5" font-weight="normal" direction="ltr" textLength="10.2" lengthAdjust="spacingAndGlyphs" xml:space="preserve">no</text>
<text x="57" y="97.65" font-size="10" font-weight="normal" direction="ltr" textLength="78" lengthAdjust="spacingAndGlyphs" xml:space="preserve">OUTPUT &quot;pass&quot;</text>
<text x="346.69" y="97.65" font-size="10" font-weight="normal" direction="ltr" textLength="78" lengthAdjust="spacingAndGlyphs" xml:space="preserve">mark[i] &gt;= 45</text>
<text x="225" y="114" font-size="8.5" font-weight="normal" direction="ltr" textLength="15.3" lengthAdjust="spacingAndGlyphs" xml:space="preserve">yes</text>
<text x="538.8" y="114" font-size="8.5" font-weight="normal" direction="ltr" textLength="10.2" lengthAdjust="spacingAndGlyphs" xml:space="preserve">no</text>
<text x="225" y="127.65" font-size="10" font-weight="normal" direction="ltr" textLength="84" lengthAdjust="spacingAndGlyphs" xml:space="preserve">OUTPUT &quot;resit&quot;</text>
<text x="45" y="142.65" font-size="10" font-weight="normal" direction="ltr" textLength="78" lengthAdjust="spacingAndGlyphs" xml:space="preserve">FOR each desk</text>
<text x="57" y="157.65" font-size="10" font-weight="normal" direction="ltr" textLength="42" lengthAdjust="spacingAndGlyphs" xml:space="preserve">tidy it</text>
<text x="45" y="172.65" font-size="10" font-weight="normal" direction="ltr" textLength="66" lengthAdjust="spacingAndGlyphs" xml:space="preserve">next lesson</text>
</g>
</svg>
