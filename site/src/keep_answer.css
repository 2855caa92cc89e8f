.keep-offer p { flex: 1 1 14rem }
.kept li { flex-wrap: nowrap; justify-content: space-between; padding-block: .5rem }
.kept strong { white-space: nowrap }
