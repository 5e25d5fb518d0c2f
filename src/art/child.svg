<g id="limbs">
<path d="M20 120Q44 136 62 128" fill="none" stroke-width="16"/><path d="M20 120Q44 136 62 128" fill="none" stroke="#f6ecd2" stroke-width="12"/>
<path d="M62 134Q58 124 61 114Q65 110 67 119L72 110Q77 109 74 119L81 115Q85 118 78 124L84 125Q85 131 76 131Q70 139 62 134z" stroke-width="1.7"/>
<path d="M14 158L42 169" fill="none" stroke-width="21"/><path d="M14 158L42 169" fill="none" stroke="#f6ecd2" stroke-width="17"/>
<path d="M27 154L21 170M35 157L29 173" fill="none" stroke="#6f5a3e" stroke-width="3.4" stroke-linecap="butt"/>
<g transform="rotate(24 50 165)"><ellipse cx="50" cy="165" rx="12.5" ry="19" fill="#1c150e"/><ellipse cx="51" cy="165" rx="8.5" ry="15" fill="#a58c63" stroke="none"/><path d="M43 171H59" stroke-width="1.5"/></g>
</g>
<g id="body">
<use href="#limbs"/><use href="#limbs" transform="scale(-1 1)"/>
<path d="M-23 106Q-33 140-29 160Q0 174 29 160Q33 140 23 106z" fill="#6f5a3e"/>
<g fill="#f6ecd2" stroke-width="1.2"><circle cy="136" r="4.5"/><circle cy="153" r="4.5"/></g>
</g>
<g id="head">
<ellipse cx="-48" cy="55" rx="8" ry="11"/><ellipse cx="48" cy="55" rx="8" ry="11"/>
<circle cy="49" r="48"/>
<g fill="#8a5a36" opacity=".3" stroke="none"><ellipse cx="-31" cy="67" rx="9" ry="7"/><ellipse cx="31" cy="67" rx="9" ry="7"/></g>
<path d="M-4 63Q0 68 4 63" fill="none" stroke-width="1.8"/>
</g>
<g id="collar-ruff" fill="#fffaea" stroke-width="1.7">
<path d="M-38 78Q-70 74-62 92Q-74 108-52 109Q-54 125-33 119Q-26 134-11 123Q0 136 11 123Q26 134 33 119Q54 125 52 109Q74 108 62 92Q70 74 38 78z"/>
<path d="M-62 92L-30 84M-52 109L-24 88M-33 119L-16 92M-11 123L-5 94M11 123L5 94M33 119L16 92M52 109L24 88M62 92L30 84" stroke="#a58c63" stroke-width="1.3"/>
</g>
<g id="collar-jester" stroke-width="1.7">
<path d="M-36 76L-68 92L-40 98L-46 121L-17 109L0 129L17 109L46 121L40 98L68 92L36 76z" fill="#fffaea"/>
<path d="M-20 80L-40 98L-46 121L-17 109L0 80L17 109L46 121L40 98L20 80z" fill="#3d2f1e"/>
<g fill="#c4ae86"><circle cx="-68" cy="92" r="4.5"/><circle cx="68" cy="92" r="4.5"/><circle cx="-46" cy="121" r="4.5"/><circle cx="46" cy="121" r="4.5"/></g>
</g>
<g id="collar-spotted" stroke-width="1.7">
<path d="M0 98C-4 134-72 128-62 90Q-52 76-30 78H30Q52 76 62 90C72 128 4 134 0 98z" fill="#fffaea"/>
<path d="M-53 92h0M-48 106h0M-36 98h0M-33 113h0M-20 106h0M53 92h0M48 106h0M36 98h0M33 113h0M20 106h0" stroke="#6f5a3e" stroke-width="6"/>
<path d="M0 106L-15 98V116zM0 106L15 98V116z" fill="#1c150e"/><circle cy="106" r="4" fill="#c4ae86"/>
</g>
<g id="whites" fill="#fffaea" stroke-width="1.7"><ellipse cx="-17" cy="48" rx="11" ry="13"/><ellipse cx="17" cy="48" rx="11" ry="13"/></g>
<path id="raised-brows" d="M-28 30Q-19 23-9 28M28 30Q19 23 9 28" fill="none"/>
<g id="face-awed"><use href="#whites"/><use href="#raised-brows"/>
<path d="M-15 40h0M15 40h0" stroke-width="10"/><ellipse cy="81" rx="7" ry="9" fill="#1c150e"/>
</g>
<g id="face-torn"><use href="#whites"/>
<path d="M-17 40h0M17 56h0" stroke-width="9"/><path d="M-28 28Q-19 21-9 26M8 31L28 33M-18 80Q-12 72-6 79T6 79T18 78" fill="none"/>
</g>
<g id="face-smug" fill="none">
<path d="M-27 49Q-17 58-7 49M27 49Q17 58 7 49M-27 49L-31 47M27 49L31 47M-27 36H-9M9 34Q18 28 27 33M-13 77Q4 85 18 73M16 70L21 75"/>
</g>
<g id="face-glum"><use href="#whites"/>
<path d="M-17 54h0M17 54h0" stroke-width="9"/><path d="M-29 35Q-17 33-9 26M29 35Q17 33 9 26M-13 84Q0 71 13 84" fill="none"/>
<path d="M27 63Q20 74 27 75Q34 74 27 63z" fill="#fffaea" stroke-width="1.2"/>
</g>
<g id="face-gleeful"><use href="#raised-brows" y="4"/>
<path d="M-27 53Q-17 38-7 53M27 53Q17 38 7 53" fill="none" stroke-width="3"/>
<path d="M-23 70Q0 74 23 70Q18 92 0 92Q-18 92-23 70z" fill="#1c150e"/><path d="M-10 89Q0 79 10 89Q0 93-10 89z" fill="#b9936a" stroke="none"/><path d="M-15 73Q0 76 15 73V77Q0 80-15 77z" fill="#fffaea" stroke="none"/>
</g>
<g id="face-dizzy"><use href="#whites"/><use href="#raised-brows"/>
<path d="M-17 48a2 2 0 0 1 4 0a4 4 0 0 1-8 0a6 6.5 0 0 1 12 0a8 8.5 0 0 1-13 7M17 48a2 2 0 0 0-4 0a4 4 0 0 0 8 0a6 6.5 0 0 0-12 0a8 8.5 0 0 0 13 7" fill="none" stroke-width="1.5"/>
<path d="M1 81V86Q7 95 13 85V78z" fill="#b9936a" stroke-width="1.5"/><path d="M-17 75Q-2 87 18 75" fill="none"/>
</g>
<g id="face-grinning"><use href="#whites"/><use href="#raised-brows"/>
<path d="M-14 49h0M14 49h0" stroke-width="10"/><path d="M-12.5 47h0M15.5 47h0" stroke="#fffaea" stroke-width="3"/>
<path d="M-23 71Q0 76 23 71Q16 89 0 89Q-16 89-23 71z" fill="#fffaea" stroke-width="1.8"/><path d="M1 74H8V81H1z" fill="#1c150e" stroke-width="1"/><path d="M-17 80Q0 83 17 80M-7 74V87M-14 73V83M15 73V83" fill="none" stroke-width="1"/>
</g>
<g id="face-startled"><use href="#whites"/><use href="#raised-brows" y="-2"/>
<path d="M-17 48h0M17 48h0" stroke-width="5"/><rect x="-17" y="74" width="34" height="13" rx="6" fill="#fffaea" stroke-width="1.8"/><path d="M-16 80.5H16M-8 74V87M0 74V87M8 74V87" stroke-width="1"/>
</g>
