<svg class="structogram-page" xmlns="http://www.w3.org/2000/svg" width="595.28pt" height="841.89pt" viewBox="0 0 595.28 841.89">
<rect width="595.28" height="841.89" fill="#fff"/>
<g shape-rendering="crispEdges">
<rect x="42" y="57" width="510" height="30" fill="#fff6d9"/>
<rect x="294" y="87" width="258" height="15" fill="#e8e8e8"/>
<rect x="42" y="147" width="510" height="30" fill="#fff6d9"/>
<rect x="294" y="177" width="258" height="15" fill="#e8e8e8"/>
<rect x="42" y="222" width="510" height="30" fill="#fff6d9"/>
</g>
<g fill="none" stroke="#000" stroke-width="0.75" stroke-linecap="round">
<path d="M42 57L42 87M552 57L552 87M42 57L552 57M42 57L294 87M552 57L294 87M42 87L42 102M294 87L294 102M42 87L294 87M294 87L294 102M552 87L552 102M294 87L552 87M298.2 87L298.2 102M547.8 87L547.8 102M42 102L42 117M552 102L552 117M42 102L552 102M42 117L552 117M42 147L42 177M552 147L552 177M42 147L552 147M42 147L294 177M552 147L294 177M42 177L42 192M294 177L294 192M42 177L294 177M294 177L294 192M552 177L552 192M294 177L552 177M298.2 177L298.2 192M547.8 177L547.8 192M42 192L552 192M42 222L42 252M552 222L552 252M42 222L552 222M42 222L294 252M552 222L294 252M42 252L42 267M294 252L294 267M42 252L294 252M294 252L294 267M552 252L552 267M294 252L552 252M42 267L552 267"/>
<path d="" stroke-dasharray="3 4"/>
</g>
<g fill="none" stroke="#777" stroke-width="0.6">
<circle cx="423" cy="259.5" r="3"/><path d="M419.4 263.55L426.6 255.45"/>
</g>
<g font-family="'DejaVu Sans Mono', Menlo, 'Liberation Mono', 'Courier New', monospace">
<text x="45" y="52.65" font-size="10" font-weight="bold" direction="ltr" textLength="90" lengthAdjust="spacingAndGlyphs" xml:space="preserve">algorithm Grade</text>
<text x="265.69" y="67.65" font-size="10" font-weight="normal" direction="ltr" textLength="60" lengthAdjust="spacingAndGlyphs" xml:space="preserve">mark &gt;= 70</text>
<text x="45" y="84" font-size="8.5" font-weight="normal" direction="ltr" textLength="15.3" lengthAdjust="spacingAndGlyphs" xml:space="preserve">yes</text>
<text x="538.8" y="84" font-size="8.5" font-weight="normal" direction="ltr" textLength="10.2" lengthAdjust="spacingAndGlyphs" xml:space="preserve">no</text>
<text x="45" y="97.65" font-size="10" font-weight="normal" direction="ltr" textLength="54" lengthAdjust="spacingAndGlyphs" xml:space="preserve">print &quot;A&quot;</text>
<text x="405" y="97.65" font-size="10" font-weight="bold" direction="ltr" textLength="36" lengthAdjust="spacingAndGlyphs" xml:space="preserve">Part A</text>
<text x="45" y="112.65" font-size="10" font-weight="normal" direction="ltr" textLength="60" lengthAdjust="spacingAndGlyphs" xml:space="preserve">print mark</text>
<text x="45" y="142.65" font-size="10" font-weight="bold" direction="ltr" textLength="144" lengthAdjust="spacingAndGlyphs" xml:space="preserve">Part A (algorithm Grade)</text>
<text x="265.69" y="157.65" font-size="10" font-weight="normal" direction="ltr" textLength="60" lengthAdjust="spacingAndGlyphs" xml:space="preserve">mark &gt;= 60</text>
<text x="45" y="174" font-size="8.5" font-weight="normal" direction="ltr" textLength="15.3" lengthAdjust="spacingAndGlyphs" xml:space="preserve">yes</text>
<text x="538.8" y="174" font-size="8.5" font-weight="normal" direction="ltr" textLength="10.2" lengthAdjust="spacingAndGlyphs" xml:space="preserve">no</text>
<text x="45" y="187.65" font-size="10" font-weight="normal" direction="ltr" textLength="54" lengthAdjust="spacingAndGlyphs" xml:space="preserve">print &quot;B&quot;</text>
<text x="405" y="187.65" font-size="10" font-weight="bold" direction="ltr" textLength="36" lengthAdjust="spacingAndGlyphs" xml:space="preserve">Part B</text>
<text x="45" y="217.65" font-size="10" font-weight="bold" direction="ltr" textLength="144" lengthAdjust="spacingAndGlyphs" xml:space="preserve">Part B (algorithm Grade)</text>
<text x="265.69" y="232.65" font-size="10" font-weight="normal" direction="ltr" textLength="60" lengthAdjust="spacingAndGlyphs" xml:space="preserve">mark &gt;= 50</text>
<text x="45" y="249" font-size="8.5" font-weight="normal" direction="ltr" textLength="15.3" lengthAdjust="spacingAndGlyphs" xml:space="preserve">yes</text>
<text x="538.8" y="249" font-size="8.5" font-weight="normal" direction="ltr" textLength="10.2" lengthAdjust="spacingAndGlyphs" xml:space="preserve">no</text>
<text x="45" y="262.65" font-size="10" font-weight="normal" direction="ltr" textLength="54" lengthAdjust="spacingAndGlyphs" xml:space="preserve">print &quot;C&quot;</text>
</g>
</svg>
