<svg class="structogram-page" xmlns="http://www.w3.org/2000/svg" width="595.28pt" height="841.89pt" viewBox="0 0 595.28 841.89">
<rect width="595.28" height="841.89" fill="#fff"/>
<g shape-rendering="crispEdges">
<rect x="42" y="57" width="510" height="30" fill="#fff6d9"/>
<rect x="42" y="87" width="102" height="15" fill="#fff6d9"/>
<rect x="144" y="87" width="102" height="15" fill="#fff6d9"/>
<rect x="246" y="87" width="102" height="15" fill="#fff6d9"/>
<rect x="348" y="87" width="102" height="15" fill="#fff6d9"/>
<rect x="450" y="87" width="102" height="15" fill="#fff6d9"/>
</g>
<g fill="none" stroke="#000" stroke-width="0.75" stroke-linecap="round">
<path d="M42 42L42 57M552 42L552 57M42 42L552 42M42 57L42 87M552 57L552 87M42 57L552 57M42 57L450 87M552 57L450 87M144 64.5L144 87M246 72L246 87M348 79.5L348 87M42 87L42 102M144 87L144 102M42 102L42 117M144 102L144 117M42 102L144 102M144 87L144 102M246 87L246 102M144 102L144 117M246 102L246 117M144 102L246 102M246 87L246 102M348 87L348 102M246 102L246 117M348 102L348 117M246 102L348 102M348 87L348 102M450 87L450 102M348 102L348 117M450 102L450 117M348 102L450 102M450 87L450 102M552 87L552 102M450 102L450 117M552 102L552 117M450 102L552 102M42 117L552 117"/>
<path d="" stroke-dasharray="3 4"/>
</g>
<g fill="none" stroke="#777" stroke-width="0.6">
<circle cx="93" cy="109.5" r="3"/><path d="M89.4 113.55L96.6 105.45"/>
<circle cx="195" cy="109.5" r="3"/><path d="M191.4 113.55L198.6 105.45"/>
<circle cx="297" cy="109.5" r="3"/><path d="M293.4 113.55L300.6 105.45"/>
<circle cx="501" cy="109.5" r="3"/><path d="M497.4 113.55L504.6 105.45"/>
</g>
<g font-family="'DejaVu Sans Mono', Menlo, 'Liberation Mono', 'Courier New', monospace">
<text x="45" y="52.65" font-size="10" font-weight="normal" direction="ltr" textLength="90" lengthAdjust="spacingAndGlyphs" xml:space="preserve">note: ask first</text>
<text x="360.56" y="67.65" font-size="10" font-weight="normal" direction="ltr" textLength="6" lengthAdjust="spacingAndGlyphs" xml:space="preserve">t</text>
<text x="45" y="97.65" font-size="10" font-weight="normal" direction="ltr" textLength="6" lengthAdjust="spacingAndGlyphs" xml:space="preserve">3</text>
<text x="147" y="97.65" font-size="10" font-weight="normal" direction="ltr" textLength="30" lengthAdjust="spacingAndGlyphs" xml:space="preserve">10:30</text>
<text x="249" y="97.65" font-size="10" font-weight="normal" direction="ltr" textLength="36" lengthAdjust="spacingAndGlyphs" xml:space="preserve">&quot;a: b&quot;</text>
<text x="351" y="97.65" font-size="10" font-weight="normal" direction="ltr" textLength="72" lengthAdjust="spacingAndGlyphs" xml:space="preserve">odds of 2: 1</text>
<text x="351" y="112.65" font-size="10" font-weight="normal" direction="ltr" textLength="18" lengthAdjust="spacingAndGlyphs" xml:space="preserve">bet</text>
<text x="453" y="97.65" font-size="10" font-weight="normal" direction="ltr" textLength="54" lengthAdjust="spacingAndGlyphs" xml:space="preserve">otherwise</text>
</g>
</svg>
