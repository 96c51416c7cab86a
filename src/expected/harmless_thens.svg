<svg class="structogram-page" xmlns="http://www.w3.org/2000/svg" width="595.28pt" height="841.89pt" viewBox="0 0 595.28 841.89">
<rect width="595.28" height="841.89" fill="#fff"/>
<g shape-rendering="crispEdges">
<rect x="42" y="42" width="510" height="30" fill="#fff6d9"/>
<rect x="42" y="87" width="510" height="30" fill="#fff6d9"/>
<rect x="42" y="132" width="510" height="30" fill="#fff6d9"/>
</g>
<g fill="none" stroke="#000" stroke-width="0.75" stroke-linecap="round">
<path d="M42 42L42 72M552 42L552 72M42 42L552 42M42 42L294 72M552 42L294 72M42 72L42 87M294 72L294 87M42 72L294 72M294 72L294 87M552 72L552 87M294 72L552 72M42 87L42 117M552 87L552 117M42 87L552 87M42 87L294 117M552 87L294 117M42 117L42 132M294 117L294 132M42 117L294 117M294 117L294 132M552 117L552 132M294 117L552 117M42 132L42 162M552 132L552 162M42 132L552 132M42 132L294 162M552 132L294 162M42 162L42 177M294 162L294 177M42 162L294 162M294 162L294 177M552 162L552 177M294 162L552 162M42 177L42 192M552 177L552 192M42 177L552 177M42 192L42 207M552 192L552 207M42 192L552 192M42 207L552 207"/>
<path d="" stroke-dasharray="3 4"/>
</g>
<g fill="none" stroke="#777" stroke-width="0.6">
<circle cx="168" cy="79.5" r="3"/><path d="M164.4 83.55L171.6 75.45"/>
<circle cx="423" cy="79.5" r="3"/><path d="M419.4 83.55L426.6 75.45"/>
<circle cx="168" cy="124.5" r="3"/><path d="M164.4 128.55L171.6 120.45"/>
<circle cx="423" cy="124.5" r="3"/><path d="M419.4 128.55L426.6 120.45"/>
<circle cx="423" cy="169.5" r="3"/><path d="M419.4 173.55L426.6 165.45"/>
</g>
<g font-family="'DejaVu Sans Mono', Menlo, 'Liberation Mono', 'Courier New', monospace">
<text x="226.69" y="52.65" font-size="10" font-weight="normal" direction="ltr" textLength="138" lengthAdjust="spacingAndGlyphs" xml:space="preserve">he said &quot;now then stop&quot;</text>
<text x="45" y="69" font-size="8.5" font-weight="normal" direction="ltr" textLength="15.3" lengthAdjust="spacingAndGlyphs" xml:space="preserve">yes</text>
<text x="538.8" y="69" font-size="8.5" font-weight="normal" direction="ltr" textLength="10.2" lengthAdjust="spacingAndGlyphs" xml:space="preserve">no</text>
<text x="232.69" y="97.65" font-size="10" font-weight="normal" direction="ltr" textLength="126" lengthAdjust="spacingAndGlyphs" xml:space="preserve">now and then it rains</text>
<text x="45" y="114" font-size="8.5" font-weight="normal" direction="ltr" textLength="15.3" lengthAdjust="spacingAndGlyphs" xml:space="preserve">yes</text>
<text x="538.8" y="114" font-size="8.5" font-weight="normal" direction="ltr" textLength="10.2" lengthAdjust="spacingAndGlyphs" xml:space="preserve">no</text>
<text x="241.69" y="142.65" font-size="10" font-weight="normal" direction="ltr" textLength="108" lengthAdjust="spacingAndGlyphs" xml:space="preserve">she said &quot;then go&quot;</text>
<text x="45" y="159" font-size="8.5" font-weight="normal" direction="ltr" textLength="15.3" lengthAdjust="spacingAndGlyphs" xml:space="preserve">yes</text>
<text x="538.8" y="159" font-size="8.5" font-weight="normal" direction="ltr" textLength="10.2" lengthAdjust="spacingAndGlyphs" xml:space="preserve">no</text>
<text x="45" y="172.65" font-size="10" font-weight="normal" direction="ltr" textLength="12" lengthAdjust="spacingAndGlyphs" xml:space="preserve">go</text>
<text x="45" y="187.65" font-size="10" font-weight="normal" direction="ltr" textLength="156" lengthAdjust="spacingAndGlyphs" xml:space="preserve">repeat it 3 times: &quot;hello&quot;</text>
<text x="45" y="202.65" font-size="10" font-weight="normal" direction="ltr" textLength="72" lengthAdjust="spacingAndGlyphs" xml:space="preserve">do: homework</text>
</g>
</svg>
