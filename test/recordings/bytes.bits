sxssKxmmm^UmmKxx^@UsKmxsssfUfmxff@ffxKsUm^Ks^UKsfxmssfK^sU@^^KU^@UxmKfK^KffKmU@Ks@mmKxx^s^mm^ffKUK@s^U@^s@s@mKKsmfms^fxxfxxmmK^m@@s^^fms@U^^smsxUx@KmxxUfKfmf@KUf^xsK^xfK@xm@^sxfUm@f@K^xfx^Uf^m^mU^^mK^UxsUsm@fms^sUxUUUx^x@x@s@Km@f^mxsK@^@@xKsmmmKsmUsKfsxfx^U^xfffx^xxKfssU@^^K@xKx^^@Kmsxm@fsmf^@mUm^sUUs@Kmxxm^KK@^f^@sKfmxxmK@@U@KUfmxxKsf^mf@@^Kfx@ffx@K^^sK^xUxKsxx^sUUs^xmxmUxxUxfx@@fUsUKKUKU^fxU@xfffss@mfKsfsxsmsm^U@@f^fmx^fUf^Kff@@smU@^Um^m^U`^mKU^xffKm@m^K^xKmsU^xs@x@^@fUfmxxsUUfUfxff^KUsxKfm^@@UxsfU^@ss@@ms^UxfKUxmKUxfxmKKKmsxmmmsUxUKfUU^xf^mx@mUsxK@xxxKmKsK@mxfsmUxfK@KK@mKxKKs^U^sm@^m@smKf^@s@@Kffs^^mffKUxmxm@@s@x@KfU@^ffsfxs@mUxUsK@mU@U@fUf^s@^@xmsmKKUUfmUx^fsU@sx@x^sssUUKKUfUmK@fmss^Ufm@x^mKf^@UsUxUxsUK^m@@x^xssKfK^U@^^xKmmK^^U@^^UsUsfK^xKssfKxKmxxs@xmUsU@vKxfxmsU@@xK@fssKmx^^fUf@KxKs@@@s@fxmm@^m^UU^@f^s@xKxUfmss@Kssmm@U@ms^^fKKfKfUfmxx@mmsusmmKxKxm^m@f@K^f@@mKKf^f@UsUsK^fm@@@Kx^mm^KmxUfKfssf@UKf^KfxUmU^^sss@U^@^^@^KmU@UKUsU^UxUsUsKUsmKsUsfUm@f@U^mKmxfmsK@m@U^fffsUsU@fff@mm^@Kxm@x@U@^x@UKmxx@xmsmm@m^ms@^^Kmxmsmmmxs^x^U|@xUUUKKK@@@sfsKsssKvUs^fmKmfKfmKU@^fms^^fxKUKmxKss@^KxUK@@KfmKxUKxUK^sKfK@ssmfxfKsxf@mm^fx^U^fmUmUUUm@f^Usffx@UK@@ff@mfUx@Umxmxsmffm@sxms^fmsK^UUU^@xs@UmUsx@Kfx^s@f@UU@^xmK^UUfxmUU@K^@mmms^sU@KmK^@mxms^^sxsK^^sm^^KKU@mfU^fKK@xmsssfUssU@U^ffs@KUf^KxKfUmmxKUKxKsmfm^@UKUU@sfm@mf^mfmf^^mxUfmxfKUUUsfmm^mfx^^fsxUxU@^s^smmxK@mxsm^@^^@KmfKsfU^@@U@ffmsssUs^f^UsfsmUx@mmxsxx@`KKK^fK^fx@U@^sxK^Kx^@U@mKKKffKxssUffsKKxfK@U^smf^xmKfmxxfx@sUxmsxs@fxfsUfUfmK^mxfmxfmf@^xKxsU^^@sf^KsUxm@sKKmx^KsxsU^sxmmfsf^U^^ms^Kxs@^Ks@K^f@s@xs@sxK@fmxsmK^@@Umx@xsKK@U@xUsK_^f^Ux@m^UUKUK^xU@m@ff^xxKm@^KK@f@Ussxxxfx@@Kf^f^mU@xx^mK@@^^^@m@@^@mfsfKm@s@^mfU^x^KxKK@fKsKKmfsxmUmfs@mUUK@Kxs^f^@K^Kfmm@Kmfmx^xUsmm@^xK@KUEf^sx@xf@mm^msx@Kmx@fff^K^mxU@KKKfxfmmUfUmKKbKxssxf^ffKsmx@U^mUf^K@x^x^K^Uff@K@fUK@ff@@f@^sffssU@mmKfsKU^Usxsxfm^Kxf@KfsfU^fK@@xmUsKK@sKf@sfs@U^xxfs@UUssmfsfxmxU^Uxsxsfxs@mUf@K^@m^xKf@UUx^sKUxUxff^xUsUmUxsm^sKm@@ms@^K@Kf^@smx^f@xKUf^@U^K@mUxK^m@^sf^K^sxx@@msUmUm@^Ux@U@xmfxfx^U^fsUfKmx@sxmK^^xUsx^msKfsUss@UKsfxfmss^^sU@KfKUU^sUsms@^@sxxmKs^sK^K^xs^fff^UfKK^U^^sUKmgm^Km^x@Uf@ss^sfUfsUUfUU^xUUKx^^^@xm@x^^sKsm@@U@KUK^U@@mU@Kx@s@K@U^@sUfs@fU^ff@sm^@^f^@@fsKUxKK^fxmK@@x^f^fx^^xfxUK^@xm@Kf^@mK@msU^sK^sf^UU@sKxm^UmfUssfU^^U^^xK^U@xxfK^mxx^xm^UxmKxxf@ff^@fKUfsfUf^^s^f^@U^ffKUmxU^UsmmxUKf^fUm@UK@Kf^x^@Kxx@mmfUsUsUmffxm@x@KfKsxK^ffs^sm@@x^mxx^UfU@x^xs@KK@@ms@fs^Uxmx^Uxf@@@KKUfmmUsKUKUUfxf^@^xsxfUfUmUUU^sfsxmUKmxxUKm@^@@m^mx@@mU@KUKm@^@@xfUUK^^K@^fmmU^m^xfsKoKK^xfKU@^smKx@msKsxmmxms^@xfK^mUKxUxx@fxm@KmKKsmsm^x@UfmxKKKxsUU^@fKxfUUxx^K@KmUUmUxss^UmxxKxfKs@UfKsm^sUfU^mm@smUKmmm@fsUKms@@^UKxxUxsKxxxsU^^ssmU@sUfKKUsKK@^@mf^@^^mUxxfKKfxUUUmUKUffmUff^KKs^fKKUmmss^^UKfUmfU^msm@KfmUxxmfKsUKUf@@^ffsmxxKms^mUmU^sf^fUx^fUfxfmKfsK^@fsmmKU@sUssxmxfs@s@ssfKKUm@UxKs@@U^@s^mU@xf@UU@fm^sU^K@fxxs@^@@^s@@@KU@f^Ummssx^^^x@^xsUsK^KxxmU@^Kxxs@KUUfm^mKsfmUmsmxK@^fU@xsU@sfKx@fmK@@KxUUxmffxU@Ufx^U@@xsKxm^@KmssxUU@xKfxUs@fKmfKmsxmxxKKm@@@ssUxx^mms^x@mmK@U^s^Uf^xKK^x@UUm@KmfK^xUsm@xsKUJffsmxUmKx