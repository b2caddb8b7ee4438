{"areas":[{"name":"den","kind":"den","people":[]},{"name":"hall","kind":"corridor","people":["bo"]},{"name":"yard","kind":"yard","people":[]}],"doors":[{"name":"gate","from":"yard","to":"hall","open":false,"grants":[]},{"name":"slide","from":"den","to":"yard","open":false,"grants":[]}],"animals":[{"name":"leo","area":"den","dangerous":true,"may_be_in":["den","yard"]},{"name":"ox","area":"yard","dangerous":false,"may_be_in":["yard"]}]}