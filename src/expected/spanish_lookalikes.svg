<svg class="structogram-page" xmlns="http://www.w3.org/2000/svg" width="595.28pt" height="841.89pt" viewBox="0 0 595.28 841.89">
<rect width="595.28" height="841.89" fill="#fff"/>
<g shape-rendering="crispEdges">
<rect x="42" y="42" width="510" height="30" fill="#fff6d9"/>
<rect x="42" y="87" width="510" height="30" fill="#fff6d9"/>
<rect x="42" y="132" width="510" height="30" fill="#fff6d9"/>
<rect x="42" y="162" width="168" height="15" fill="#fff6d9"/>
<rect x="210" y="162" width="168" height="15" fill="#fff6d9"/>
<rect x="378" y="162" width="174" height="15" fill="#fff6d9"/>
<rect x="42" y="192" width="510" height="30" fill="#fff6d9"/>
<rect x="210" y="222" width="342" height="30" fill="#fff6d9"/>
</g>
<g fill="none" stroke="#000" stroke-width="0.75" stroke-linecap="round">
<path d="M42 42L42 72M552 42L552 72M42 42L552 42M42 42L294 72M552 42L294 72M42 72L42 87M294 72L294 87M42 72L294 72M294 72L294 87M552 72L552 87M294 72L552 72M42 87L42 117M552 87L552 117M42 87L552 87M42 87L294 117M552 87L294 117M42 117L42 132M294 117L294 132M42 117L294 117M294 117L294 132M552 117L552 132M294 117L552 117M42 132L42 162M552 132L552 162M42 132L552 132M42 132L378 162M552 132L378 162M210 147L210 162M42 162L42 177M210 162L210 177M42 177L42 192M210 177L210 192M42 177L210 177M210 162L210 177M378 162L378 177M210 177L210 192M378 177L378 192M210 177L378 177M378 162L378 177M552 162L552 177M378 177L378 192M552 177L552 192M378 177L552 177M42 192L42 222M552 192L552 222M42 192L552 192M42 192L210 222M552 192L210 222M42 222L42 267M210 222L210 267M42 222L210 222M210 222L210 252M552 222L552 252M210 222L552 222M210 222L378 252M552 222L378 252M210 252L210 267M378 252L378 267M210 252L378 252M378 252L378 267M552 252L552 267M378 252L552 252M42 267L552 267"/>
<path d="" stroke-dasharray="3 4"/>
</g>
<g fill="none" stroke="#777" stroke-width="0.6">
<circle cx="423" cy="79.5" r="3"/><path d="M419.4 83.55L426.6 75.45"/>
<circle cx="423" cy="124.5" r="3"/><path d="M419.4 128.55L426.6 120.45"/>
<circle cx="126" cy="184.5" r="3"/><path d="M122.4 188.55L129.6 180.45"/>
<circle cx="465" cy="184.5" r="3"/><path d="M461.4 188.55L468.6 180.45"/>
</g>
<g font-family="'DejaVu Sans Mono', Menlo, 'Liberation Mono', 'Courier New', monospace">
<text x="280.69" y="52.65" font-size="10" font-weight="normal" direction="ltr" textLength="30" lengthAdjust="spacingAndGlyphs" xml:space="preserve">x &gt; 0</text>
<text x="45" y="69" font-size="8.5" font-weight="normal" direction="ltr" textLength="10.2" lengthAdjust="spacingAndGlyphs" xml:space="preserve">sí</text>
<text x="538.8" y="69" font-size="8.5" font-weight="normal" direction="ltr" textLength="10.2" lengthAdjust="spacingAndGlyphs" xml:space="preserve">no</text>
<text x="45" y="82.65" font-size="10" font-weight="normal" direction="ltr" textLength="60" lengthAdjust="spacingAndGlyphs" xml:space="preserve">escribir x</text>
<text x="268.69" y="97.65" font-size="10" font-weight="normal" direction="ltr" textLength="54" lengthAdjust="spacingAndGlyphs" xml:space="preserve">no llueve</text>
<text x="45" y="114" font-size="8.5" font-weight="normal" direction="ltr" textLength="10.2" lengthAdjust="spacingAndGlyphs" xml:space="preserve">sí</text>
<text x="538.8" y="114" font-size="8.5" font-weight="normal" direction="ltr" textLength="10.2" lengthAdjust="spacingAndGlyphs" xml:space="preserve">no</text>
<text x="45" y="127.65" font-size="10" font-weight="normal" direction="ltr" textLength="30" lengthAdjust="spacingAndGlyphs" xml:space="preserve">salir</text>
<text x="329.24" y="142.65" font-size="10" font-weight="normal" direction="ltr" textLength="6" lengthAdjust="spacingAndGlyphs" xml:space="preserve">n</text>
<text x="45" y="172.65" font-size="10" font-weight="normal" direction="ltr" textLength="6" lengthAdjust="spacingAndGlyphs" xml:space="preserve">1</text>
<text x="213" y="172.65" font-size="10" font-weight="normal" direction="ltr" textLength="126" lengthAdjust="spacingAndGlyphs" xml:space="preserve">contrario al anterior</text>
<text x="213" y="187.65" font-size="10" font-weight="normal" direction="ltr" textLength="60" lengthAdjust="spacingAndGlyphs" xml:space="preserve">escribir n</text>
<text x="381" y="172.65" font-size="10" font-weight="normal" direction="ltr" textLength="54" lengthAdjust="spacingAndGlyphs" xml:space="preserve">otro caso</text>
<text x="256.15" y="202.65" font-size="10" font-weight="normal" direction="ltr" textLength="6" lengthAdjust="spacingAndGlyphs" xml:space="preserve">a</text>
<text x="45" y="219" font-size="8.5" font-weight="normal" direction="ltr" textLength="10.2" lengthAdjust="spacingAndGlyphs" xml:space="preserve">sí</text>
<text x="538.8" y="219" font-size="8.5" font-weight="normal" direction="ltr" textLength="10.2" lengthAdjust="spacingAndGlyphs" xml:space="preserve">no</text>
<text x="45" y="232.65" font-size="10" font-weight="normal" direction="ltr" textLength="6" lengthAdjust="spacingAndGlyphs" xml:space="preserve">b</text>
<text x="376.69" y="232.65" font-size="10" font-weight="normal" direction="ltr" textLength="6" lengthAdjust="spacingAndGlyphs" xml:space="preserve">c</text>
<text x="213" y="249" font-size="8.5" font-weight="normal" direction="ltr" textLength="10.2" lengthAdjust="spacingAndGlyphs" xml:space="preserve">sí</text>
<text x="538.8" y="249" font-size="8.5" font-weight="normal" direction="ltr" textLength="10.2" lengthAdjust="spacingAndGlyphs" xml:space="preserve">no</text>
<text x="213" y="262.65" font-size="10" font-weight="normal" direction="ltr" textLength="6" lengthAdjust="spacingAndGlyphs" xml:space="preserve">d</text>
<text x="381" y="262.65" font-size="10" font-weight="normal" direction="ltr" textLength="6" lengthAdjust="spacingAndGlyphs" xml:space="preserve">e</text>
</g>
</svg>
