<svg class="structogram-page" xmlns="http://www.w3.org/2000/svg" width="595.28pt" height="841.89pt" viewBox="0 0 595.28 841.89">
<rect width="595.28" height="841.89" fill="#fff"/>
<g shape-rendering="crispEdges">
<rect x="42" y="57" width="510" height="30" fill="#fff6d9"/>
<rect x="42" y="87" width="252" height="15" fill="#e8e8e8"/>
<rect x="42" y="132" width="510" height="30" fill="#fff6d9"/>
</g>
<g fill="none" stroke="#000" stroke-width="0.75" stroke-linecap="round">
<path d="M42 57L42 87M552 57L552 87M42 57L552 57M42 57L294 87M552 57L294 87M42 87L42 102M294 87L294 102M42 87L294 87M46.2 87L46.2 102M289.8 87L289.8 102M294 87L294 102M552 87L552 102M294 87L552 87M42 102L552 102M42 132L42 162M552 132L552 162M42 132L552 132M42 132L294 162M552 132L294 162M42 162L42 177M294 162L294 177M42 162L294 162M294 162L294 177M552 162L552 177M294 162L552 162M42 177L552 177"/>
<path d="" stroke-dasharray="3 4"/>
</g>
<g fill="none" stroke="#777" stroke-width="0.6">
<circle cx="423" cy="94.5" r="3"/><path d="M419.4 98.55L426.6 90.45"/>
<circle cx="423" cy="169.5" r="3"/><path d="M419.4 173.55L426.6 165.45"/>
</g>
<g font-family="'DejaVu Sans Mono', Menlo, 'Liberation Mono', 'Courier New', monospace">
<text x="549" y="52.65" font-size="10" font-weight="bold" direction="rtl" textLength="96" lengthAdjust="spacingAndGlyphs" xml:space="preserve">procedure f של x</text>
<text x="325.69" y="67.65" font-size="10" font-weight="normal" direction="rtl" textLength="60" lengthAdjust="spacingAndGlyphs" xml:space="preserve">&quot;שלום&quot; = s</text>
<text x="45" y="84" font-size="8.5" font-weight="normal" direction="ltr" textLength="20.4" lengthAdjust="spacingAndGlyphs" xml:space="preserve">Y כן</text>
<text x="549" y="84" font-size="8.5" font-weight="normal" direction="rtl" textLength="20.4" lengthAdjust="spacingAndGlyphs" xml:space="preserve">לא N</text>
<text x="147" y="97.65" font-size="10" font-weight="bold" direction="ltr" textLength="42" lengthAdjust="spacingAndGlyphs" xml:space="preserve">P חלק A</text>
<text x="549" y="127.65" font-size="10" font-weight="bold" direction="rtl" textLength="156" lengthAdjust="spacingAndGlyphs" xml:space="preserve">P חלק A (procedure f של x)</text>
<text x="331.69" y="142.65" font-size="10" font-weight="normal" direction="rtl" textLength="72" lengthAdjust="spacingAndGlyphs" xml:space="preserve">print &#39;שלום&#39;</text>
<text x="45" y="159" font-size="8.5" font-weight="normal" direction="ltr" textLength="20.4" lengthAdjust="spacingAndGlyphs" xml:space="preserve">Y כן</text>
<text x="549" y="159" font-size="8.5" font-weight="normal" direction="rtl" textLength="20.4" lengthAdjust="spacingAndGlyphs" xml:space="preserve">לא N</text>
<text x="45" y="172.65" font-size="10" font-weight="normal" direction="ltr" textLength="72" lengthAdjust="spacingAndGlyphs" xml:space="preserve">print &quot;שלום&quot;</text>
</g>
</svg>
