name,team,needs
Ines Diaz,Platform,
Hugo Moreau,Platform,
Lena Novak,Platform,
Greta Ito,Platform,
Zoë Park,Platform,
Vik Fischer,Platform,
Ben Lund,Platform,
Quinn Silva,Platform,
Ada Lund,Platform,
Mateo Khan,Platform,dual monitors
Wen Garcia,Platform,
Rosa Okafor,Platform,standing desk
Jon Abbott,Platform,standing desk
Lena Tran,Platform,
Ines Khan,Platform,
Ben Khan,Platform,
Vik Rossi,Platform,
Priya Bauer,Platform,
Priya Park,Platform,
Rosa Fischer,Platform,
Tomas Chen,Platform,
Ines Bauer,Platform,
Omar Rossi,Web,
Yara Diaz,Web,
Ada Fischer,Web,dual monitors
Rosa Khan,Web,
Omar Abbott,Web,
Hugo Park,Web,
Uma Ito,Web,
Vik Jones,Web,
Vik Haddad,Web,
Vik Eze,Web,standing desk
Zoë Weiss,Web,
Tomas Rossi,Web,
Lena Abbott,Web,
Greta Tran,Web,
Vik Chen,Web,
Priya Silva,Web,
Cleo Moreau,Web,
Omar Garcia,Web,
Wen Haddad,Mobile,
Quinn Jones,Mobile,
Wen Lund,Mobile,
Nia Garcia,Mobile,
Lena Park,Mobile,standing desk
Jon Moreau,Mobile,
Sam Novak,Mobile,
Dev Khan,Mobile,
Jon Eze,Mobile,
Ines Abbott,Mobile,
Ines Novak,Mobile,
Wen Park,Mobile,
Dev Weiss,Mobile,
Greta Okafor,Mobile,
Priya Moreau,Data,dual monitors
Hugo Jones,Data,dual monitors; standing desk
Uma Rossi,Data,
Femi Bauer,Data,
Ada Rossi,Data,
Nia Okafor,Data,
Priya Haddad,Data,
Cleo Park,Data,
Ben Weiss,Data,
Ada Diaz,Data,
Hugo Tran,Data,
Vik Novak,Data,
Greta Abbott,Data,
Mateo Tran,Security,
Hugo Chen,Security,
Zoë Chen,Security,
Ines Jones,Security,
Priya Abbott,Security,
Yara Weiss,Security,
Jon Novak,Security,
Ben Diaz,Quality,
Priya Okafor,Quality,
Zoë Novak,Quality,
Ben Chen,Quality,dual monitors
Dev Abbott,Quality,
Kai Moreau,Quality,
Wen Chen,Quality,
Hugo Khan,Quality,
Ada Khan,Quality,
Yara Haddad,Quality,
Kai Khan,Design,
Ben Okafor,Design,
Ines Rossi,Design,
Cleo Fischer,Design,drawing tablet
Mateo Haddad,Design,
Yara Moreau,Design,drawing tablet
Mateo Garcia,Design,drawing tablet
Wen Weiss,Design,
Dev Diaz,Design,
Hugo Fischer,Design,
Greta Rossi,Design,
Vik Abbott,Product,
Quinn Eze,Product,
Femi Ito,Product,
Quinn Park,Product,
Yara Garcia,Product,
Cleo Novak,Product,
Omar Lund,Product,
Omar Moreau,Product,
Nia Silva,Product,
Ines Haddad,Sales,
Rosa Silva,Sales,
Elif Diaz,Sales,
Rosa Rossi,Sales,
Yara Bauer,Sales,
Zoë Ito,Sales,
Hugo Diaz,Sales,
Ada Okafor,Sales,
Rosa Jones,Sales,
Ines Moreau,Sales,
Yara Jones,Sales,
Uma Silva,Sales,
Kai Ito,Sales,
Omar Weiss,Sales,
Nia Novak,Sales,
Ines Weiss,Sales,
Omar Novak,Sales,
Jon Silva,Sales,
Mateo Weiss,Sales,
Kai Park,Sales,
Wen Okafor,Sales,
Zoë Lund,Sales,
Tomas Tran,Sales,
Lena Diaz,Sales,standing desk
Rosa Eze,Support,
Zoë Diaz,Support,
Femi Lund,Support,
Mateo Novak,Support,
Dev Jones,Support,standing desk
Ada Tran,Support,
Cleo Jones,Support,
Jon Haddad,Support,
Dev Ito,Support,
Lena Haddad,Support,
Omar Park,Support,
Uma Khan,Support,step-free access
Sam Moreau,Support,
Kai Chen,Support,
Kai Tran,Support,
Uma Diaz,Support,
Sam Fischer,Support,
Jon Tran,Support,
Sam Ito,Support,
Priya Eze,Support,
Zoë Moreau,Marketing,
Greta Silva,Marketing,
Wen Diaz,Marketing,
Vik Bauer,Marketing,
Ada Park,Marketing,
Tomas Weiss,Marketing,
Hugo Okafor,Marketing,
Ben Bauer,Marketing,
Priya Chen,Marketing,
Tomas Ito,Marketing,
Elif Bauer,Marketing,
Ben Moreau,Marketing,
Tomas Silva,Finance,
Rosa Diaz,Finance,
Ada Haddad,Finance,
Sam Weiss,Finance,
Jon Weiss,Finance,
Nia Haddad,Finance,
Wen Eze,Finance,
Yara Khan,Finance,
Quinn Fischer,Finance,dual monitors
Femi Tran,Finance,
Dev Silva,Legal,
Wen Abbott,Legal,
Quinn Haddad,Legal,
Kai Diaz,Legal,
Mateo Diaz,Legal,
Omar Bauer,People,
Zoë Fischer,People,step-free access
Nia Rossi,People,
Zoë Eze,People,
Sam Haddad,People,
Elif Tran,People,
Femi Weiss,People,
Omar Chen,People,
Greta Moreau,Operations,
Mateo Abbott,Operations,
Vik Ito,Operations,
Yara Fischer,Operations,
Ada Garcia,Operations,
Priya Khan,Operations,
Ben Novak,Research,
Omar Silva,Research,
Quinn Abbott,Research,
Mateo Chen,Research,
Priya Jones,Research,
Yara Ito,Research,
Jon Jones,Research,
Dev Garcia,Research,standing desk
Nia Tran,Research,
Priya Diaz,Research,
Greta Bauer,Research,
