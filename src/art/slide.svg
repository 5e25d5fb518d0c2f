<g id="slide" stroke="#8d7650" stroke-width="2" stroke-linejoin="round" stroke-linecap="round">
<path d="M166 -40V460M206 -40V460" stroke="#b49c70" stroke-width="7"/>
<path d="M186 -14V460" stroke="#b49c70" stroke-width="40" stroke-dasharray="5 27" stroke-linecap="butt"/>
<path d="M166 -40V-70A20 20 0 0 1 206 -70V-40" fill="none" stroke="#b49c70" stroke-width="6"/>
<path d="M230 -48H150C92 -48 84 142 -10 146H-84Q-96 146-96 158L-70 172H30C140 172 130 -34 186 -34H230z" fill="#fbf4de"/>
<path d="M230 -40H182C122 -40 132 164 30 164H-88Q-100 164-100 173Q-100 182-88 182H34C152 182 142 -24 190 -24H230z" fill="#cdb688"/>
<path d="M176 -29C140 -10 134 120 72 160M-88 170H-68" fill="none" stroke="#fffaea" stroke-width="3"/>
<path d="M146 -32Q126 -14 114 30M136 -6Q124 22 116 56M106 52Q98 82 84 108M104 86Q94 116 78 134" fill="none" stroke-width="1.4"/>
</g>
<path id="puffs" d="M-108 176C-122 180-130 168-120 163C-126 150-108 144-104 155M-130 148L-142 140M-136 166L-152 165M-116 138L-120 126" fill="none" stroke="#8d7650" stroke-width="2" stroke-linecap="round"/>
