<svg class="structogram-page" xmlns="http://www.w3.org/2000/svg" width="595.28pt" height="841.89pt" viewBox="0 0 595.28 841.89">
<rect width="595.28" height="841.89" fill="#fff"/>
<g shape-rendering="crispEdges">
<rect x="42" y="72" width="510" height="15" fill="#e3effb"/>
<rect x="42" y="87" width="12" height="165" fill="#e3effb"/>
<rect x="54" y="87" width="498" height="30" fill="#fff6d9"/>
<rect x="54" y="117" width="162" height="15" fill="#fff6d9"/>
<rect x="216" y="117" width="168" height="15" fill="#fff6d9"/>
<rect x="384" y="117" width="168" height="15" fill="#fff6d9"/>
<rect x="54" y="147" width="498" height="30" fill="#fff6d9"/>
<rect x="54" y="192" width="498" height="30" fill="#fff6d9"/>
</g>
<g fill="none" stroke="#000" stroke-width="0.75" stroke-linecap="round">
<path d="M42 57L42 72M552 57L552 72M42 57L552 57M42 72L42 87M552 72L552 87M42 72L552 72M42 87L42 252M54 87L54 252M54 87L54 117M552 87L552 117M54 87L552 87M54 87L384 117M552 87L384 117M216 101.73L216 117M54 117L54 132M216 117L216 132M54 132L54 147M216 132L216 147M54 132L216 132M216 117L216 132M384 117L384 132M216 132L216 147M384 132L384 147M216 132L384 132M384 117L384 132M552 117L552 132M384 132L384 147M552 132L552 147M384 132L552 132M54 147L54 177M552 147L552 177M54 147L552 147M54 147L300 177M552 147L300 177M54 177L54 192M300 177L300 192M54 177L300 177M300 177L300 192M552 177L552 192M300 177L552 177M54 192L54 222M552 192L552 222M54 192L552 192M54 192L300 222M552 192L300 222M54 222L54 237M300 222L300 237M54 222L300 222M300 222L300 237M552 222L552 237M300 222L552 222M54 237L54 252M552 237L552 252M54 237L552 237M42 252L552 252"/>
<path d="" stroke-dasharray="3 4"/>
</g>
<g fill="none" stroke="#777" stroke-width="0.6">
<circle cx="300" cy="139.5" r="3"/><path d="M296.4 143.55L303.6 135.45"/>
<circle cx="426" cy="184.5" r="3"/><path d="M422.4 188.55L429.6 180.45"/>
<circle cx="177" cy="229.5" r="3"/><path d="M173.4 233.55L180.6 225.45"/>
<circle cx="426" cy="229.5" r="3"/><path d="M422.4 233.55L429.6 225.45"/>
</g>
<g font-family="'DejaVu Sans Mono', Menlo, 'Liberation Mono', 'Courier New', monospace">
<text x="45" y="52.65" font-size="10" font-weight="bold" direction="ltr" textLength="84" lengthAdjust="spacingAndGlyphs" xml:space="preserve">Algoritmo Menu</text>
<text x="45" y="67.65" font-size="10" font-weight="normal" direction="ltr" textLength="36" lengthAdjust="spacingAndGlyphs" xml:space="preserve">Leer n</text>
<text x="45" y="82.65" font-size="10" font-weight="normal" direction="ltr" textLength="120" lengthAdjust="spacingAndGlyphs" xml:space="preserve">Mientras n &gt; 0 Hacer</text>
<text x="335.24" y="97.65" font-size="10" font-weight="normal" direction="ltr" textLength="6" lengthAdjust="spacingAndGlyphs" xml:space="preserve">n</text>
<text x="57" y="127.65" font-size="10" font-weight="normal" direction="ltr" textLength="24" lengthAdjust="spacingAndGlyphs" xml:space="preserve">1, 2</text>
<text x="57" y="142.65" font-size="10" font-weight="normal" direction="ltr" textLength="90" lengthAdjust="spacingAndGlyphs" xml:space="preserve">Escribir &quot;poco&quot;</text>
<text x="219" y="127.65" font-size="10" font-weight="normal" direction="ltr" textLength="6" lengthAdjust="spacingAndGlyphs" xml:space="preserve">3</text>
<text x="387" y="127.65" font-size="10" font-weight="normal" direction="ltr" textLength="54" lengthAdjust="spacingAndGlyphs" xml:space="preserve">otro caso</text>
<text x="387" y="142.65" font-size="10" font-weight="normal" direction="ltr" textLength="96" lengthAdjust="spacingAndGlyphs" xml:space="preserve">Escribir &quot;mucho&quot;</text>
<text x="286.69" y="157.65" font-size="10" font-weight="normal" direction="ltr" textLength="30" lengthAdjust="spacingAndGlyphs" xml:space="preserve">n = 9</text>
<text x="57" y="174" font-size="8.5" font-weight="normal" direction="ltr" textLength="10.2" lengthAdjust="spacingAndGlyphs" xml:space="preserve">sí</text>
<text x="538.8" y="174" font-size="8.5" font-weight="normal" direction="ltr" textLength="10.2" lengthAdjust="spacingAndGlyphs" xml:space="preserve">no</text>
<text x="57" y="187.65" font-size="10" font-weight="normal" direction="ltr" textLength="90" lengthAdjust="spacingAndGlyphs" xml:space="preserve">Escribir &quot;tope&quot;</text>
<text x="274.69" y="202.65" font-size="10" font-weight="normal" direction="ltr" textLength="54" lengthAdjust="spacingAndGlyphs" xml:space="preserve">no llueve</text>
<text x="57" y="219" font-size="8.5" font-weight="normal" direction="ltr" textLength="10.2" lengthAdjust="spacingAndGlyphs" xml:space="preserve">sí</text>
<text x="538.8" y="219" font-size="8.5" font-weight="normal" direction="ltr" textLength="10.2" lengthAdjust="spacingAndGlyphs" xml:space="preserve">no</text>
<text x="57" y="247.65" font-size="10" font-weight="normal" direction="ltr" textLength="36" lengthAdjust="spacingAndGlyphs" xml:space="preserve">Leer n</text>
</g>
</svg>
