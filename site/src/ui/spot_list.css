.segmented button { flex: 1 }
.excerpt { overflow: hidden; text-overflow: ellipsis; white-space: nowrap }
