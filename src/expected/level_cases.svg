<svg class="structogram-page" xmlns="http://www.w3.org/2000/svg" width="595.28pt" height="841.89pt" viewBox="0 0 595.28 841.89">
<rect width="595.28" height="841.89" fill="#fff"/>
<g shape-rendering="crispEdges">
<rect x="42" y="57" width="510" height="30" fill="#fff6d9"/>
<rect x="42" y="87" width="252" height="15" fill="#fff6d9"/>
<rect x="294" y="87" width="258" height="15" fill="#fff6d9"/>
<rect x="42" y="147" width="510" height="15" fill="#e3effb"/>
<rect x="42" y="162" width="12" height="75" fill="#e3effb"/>
<rect x="54" y="162" width="498" height="30" fill="#fff6d9"/>
<rect x="222" y="192" width="330" height="30" fill="#fff6d9"/>
<rect x="42" y="237" width="12" height="15" fill="#e3effb"/>
<rect x="42" y="252" width="510" height="15" fill="#e3effb"/>
</g>
<g fill="none" stroke="#000" stroke-width="0.75" stroke-linecap="round">
<path d="M42 57L42 87M552 57L552 87M42 57L552 57M42 57L294 87M552 57L294 87M42 87L42 102M294 87L294 102M42 102L42 117M294 102L294 117M42 102L294 102M294 87L294 102M552 87L552 102M294 102L294 117M552 102L552 117M294 102L552 102M42 117L42 132M552 117L552 132M42 117L552 117M42 132L552 132M42 147L42 162M552 147L552 162M42 147L552 147M42 162L42 237M54 162L54 237M54 162L54 192M552 162L552 192M54 162L552 162M54 162L222 192M552 162L222 192M54 192L54 237M222 192L222 237M54 192L222 192M222 192L222 222M552 192L552 222M222 192L552 192M222 192L384 222M552 192L384 222M222 222L222 237M384 222L384 237M222 222L384 222M384 222L384 237M552 222L552 237M384 222L552 222M42 237L42 252M54 237L54 252M42 237L54 237M54 237L54 252M552 237L552 252M54 237L552 237M42 252L42 267M552 252L552 267M54 252L552 252M42 267L552 267"/>
<path d="" stroke-dasharray="3 4"/>
</g>
<g fill="none" stroke="#777" stroke-width="0.6">
<circle cx="468" cy="229.5" r="3"/><path d="M464.4 233.55L471.6 225.45"/>
</g>
<g font-family="'DejaVu Sans Mono', Menlo, 'Liberation Mono', 'Courier New', monospace">
<text x="45" y="52.65" font-size="10" font-weight="bold" direction="ltr" textLength="96" lengthAdjust="spacingAndGlyphs" xml:space="preserve">function menu(k)</text>
<text x="292.69" y="67.65" font-size="10" font-weight="normal" direction="ltr" textLength="6" lengthAdjust="spacingAndGlyphs" xml:space="preserve">k</text>
<text x="45" y="97.65" font-size="10" font-weight="normal" direction="ltr" textLength="6" lengthAdjust="spacingAndGlyphs" xml:space="preserve">1</text>
<text x="45" y="112.65" font-size="10" font-weight="normal" direction="ltr" textLength="18" lengthAdjust="spacingAndGlyphs" xml:space="preserve">end</text>
<text x="297" y="97.65" font-size="10" font-weight="normal" direction="ltr" textLength="54" lengthAdjust="spacingAndGlyphs" xml:space="preserve">otherwise</text>
<text x="297" y="112.65" font-size="10" font-weight="normal" direction="ltr" textLength="42" lengthAdjust="spacingAndGlyphs" xml:space="preserve">print k</text>
<text x="45" y="127.65" font-size="10" font-weight="normal" direction="ltr" textLength="72" lengthAdjust="spacingAndGlyphs" xml:space="preserve">print &quot;done&quot;</text>
<text x="45" y="157.65" font-size="10" font-weight="normal" direction="ltr" textLength="78" lengthAdjust="spacingAndGlyphs" xml:space="preserve">do while busy</text>
<text x="264.76" y="172.65" font-size="10" font-weight="normal" direction="ltr" textLength="6" lengthAdjust="spacingAndGlyphs" xml:space="preserve">a</text>
<text x="57" y="189" font-size="8.5" font-weight="normal" direction="ltr" textLength="15.3" lengthAdjust="spacingAndGlyphs" xml:space="preserve">yes</text>
<text x="538.8" y="189" font-size="8.5" font-weight="normal" direction="ltr" textLength="10.2" lengthAdjust="spacingAndGlyphs" xml:space="preserve">no</text>
<text x="57" y="202.65" font-size="10" font-weight="normal" direction="ltr" textLength="36" lengthAdjust="spacingAndGlyphs" xml:space="preserve">end if</text>
<text x="382.69" y="202.65" font-size="10" font-weight="normal" direction="ltr" textLength="6" lengthAdjust="spacingAndGlyphs" xml:space="preserve">b</text>
<text x="225" y="219" font-size="8.5" font-weight="normal" direction="ltr" textLength="15.3" lengthAdjust="spacingAndGlyphs" xml:space="preserve">yes</text>
<text x="538.8" y="219" font-size="8.5" font-weight="normal" direction="ltr" textLength="10.2" lengthAdjust="spacingAndGlyphs" xml:space="preserve">no</text>
<text x="225" y="232.65" font-size="10" font-weight="normal" direction="ltr" textLength="24" lengthAdjust="spacingAndGlyphs" xml:space="preserve">wait</text>
<text x="57" y="247.65" font-size="10" font-weight="normal" direction="ltr" textLength="18" lengthAdjust="spacingAndGlyphs" xml:space="preserve">ask</text>
<text x="45" y="262.65" font-size="10" font-weight="normal" direction="ltr" textLength="72" lengthAdjust="spacingAndGlyphs" xml:space="preserve">while unsure</text>
</g>
</svg>
